// Who may call the server, and that no caller crowds out the rest.
import json
import tasks
import server/access_test { Customer }
import server/request_search
import server/scenarios { anonymous, set_peer }
import server/two_worlds
import ./setups
import ./studio { added, new_assistant, named, painter, with_server }

with scenarios

test "only the painter hands out tokens, and a new token ends the last one" {
  with_server(() => {
    ann = new_assistant("ann")
    expect ann.post("/paints", named("Umber")).status() == 201
    expect anonymous().post("/paints", named("Ochre")).status() == 401
    expect ann.post("/assistants", named("bo")).status() == 403
    expect ann.post("/assistants/2/token", "").status() == 403
    expect painter().get("/assistants").json_at("items") == `[{"id":2,"name":"ann"}]`

    expect painter().post("/assistants/2/token", "").status() == 201
    expect ann.post("/paints", named("Ochre")).status() == 401
  })
}

test "a revoked token stops working, and the painter's own can't be replaced" {
  with_server(() => {
    ann = new_assistant("ann")
    expect painter().delete("/assistants/2/token").status() == 204
    expect ann.post("/paints", named("Ochre")).status() == 401
    expect painter().post("/assistants/1/token", "").status() == 404
  })
}

// There's no DATABASE_URL here, so any error about the token came before it was looked for.
test "the server doesn't start without a painter's token of 16 bytes" {
  setting = each("", "PAINTER_TOKEN=", "PAINTER_TOKEN={"x".repeat(15)}")
  scenarios.run(main, autostart: false, () => {
    ended = scenarios.run_command(setting)
    expect ended.exit_code == 2 and ended.stderr.contains("error: PAINTER_TOKEN")
  })
}

fn set_up_assistant(name: Str) -> Customer {
  assistant = new_assistant(name)
  paint = added(assistant.post("/paints", named(name)))
  source = added(assistant.post("/pots", named("{name}'s first")))
  pot = added(assistant.post("/pots", named("{name}'s second")))
  canvas = added(assistant.post("/canvases", named(name)))
  passage = added(assistant.post("/canvases/{canvas}/passages", named(name)))

  _ = added(
    assistant.post(
      "/pots/{source}/squeezes",
      json.object().put("paint_id", paint).put("grams", 9).finish(),
    )
  )
  _ = added(
    assistant.post(
      "/pots/{pot}/scoops",
      json.object().put("from_pot_id", source).put("grams", 2).finish(),
    )
  )
  _ = added(assistant.post("/pots/{source}/weighings", `{"grams":6}`))
  _ = added(assistant.post("/passages/{passage}/coats", json.object().put("pot_id", pot).finish()))
  weighed = json.object().put("pot_id", source).put("grams", 3).finish()
  coat = added(assistant.post("/passages/{passage}/coats", weighed))
  _ = added(assistant.post("/entries/{coat}/returns", `{"grams":1}`))

  cup = added(assistant.post("/pots", named("{name}'s third")))
  _ = added(assistant.post("/pots/{cup}/batches", studio.batch_of(none, [(paint, "1")])))

  Customer { people: [assistant], staff: [painter()], staff_only: ["/assistants/*"] }
}

// This finds each route by itself.
test "no route lets a stranger in, or lets an assistant manage the others" {
  set_time_limit(5m)
  access_test.run(with_server, set_up_assistant, [:shared("/*")])
}

test "a stranger, or an assistant who has left, can't tell what the studio has recorded" {
  set_time_limit(5m)
  two_worlds.run(with_server, worlds => {
    former = new_assistant("ann")
    expect painter().delete("/assistants/2/token").status() == 204
    guesser = anonymous().with_header("authorization", "Bearer a guess at the painter's token")
    outsiders = [anonymous(), former, guesser]
    _ = worlds.secretly(owner: painter(), outsiders: outsiders, () => {
      pot = studio.pot_of("Jam jar", [(studio.new_paint("Umber"), "10")])
      _ = added(studio.scoop(from: pot, to: studio.new_pot("Tin"), "1"))
      studio.coat(studio.new_passage("Sky"), pot)
    })

    for outsider in outsiders {
      expect outsider.post("/pots/2/scoops", `{"from_pot_id":1,"grams":1}`).status() == 401
      expect outsider.post("/pots/2/batches", studio.batch_of((1, 1, "1"), [])).status() == 401
      expect outsider.post("/entries/3/returns", `{"grams":1}`).status() == 401
    }
  })
}

test "no sequence of requests makes the server panic or break a constraint" (
  seed: request_search.Seed,
) {
  set_time_limit(5m)
  request_search.run(with_server, seed, set_up_assistant)
}

fn time_to_squeeze() -> Duration {
  start = Clock.monotonic()
  _ = added(studio.squeeze(1, 1, "1"))
  Clock.monotonic() - start
}

const reads: [Str] = [
  "/assistants", "/paints", "/canvases", "/canvases/1/passages", "/pots", "/pots/1",
  "/pots/1/entries", "/passages/1/coats", "/passages/1/retouch", "/mixtures/1",
  "/mixtures/1/ancestry", "/mixtures/1/retouch", "/passages/1/batch?grams=20&step=1",
  "/mixtures/1/batch?grams=20&step=1",
]

// Each reply from the database is delayed, so a read that does more for a larger studio is slow.
test "a crowd that sends any one read is all answered, and an entry only waits for a quick one" {
  set_time_limit(5m)
  with_server(() => {
    setups.make_searches_slow()
    _ = added(studio.coat(studio.new_passage("sky"), 1))

    alone = time_to_squeeze()
    for path in reads {
      (statuses, took) = tasks.all(
        () => tasks.map_index(20, _ => painter().get(path).status()),
        () => {
          _ = tasks.sleep(50ms)
          time_to_squeeze()
        },
      )

      expect statuses.all(status => status == 200)

      // It may wait for a connection while a few statements are sent, but not for 40.
      expect took < alone + 2s
    }
  })
}
