import json
import sql
import tasks
import server/scenarios { Reply, move_clock }
import ./database
import ./setups { old_red_jar, paint_sky }
import ./studio {
  added, batch_of, contents, new_assistant, new_paint, new_pot, painter, pot_of, refusal, squeeze,
  take_back, weigh, with_server,
}

with scenarios

const jar = 2
const cup = 3

// Jar holds 6 g Blue and 23 g White, as mixture 4, and Cup is empty. Returns the scoop and the
// squeeze for 20 g of the sky, just as its plan has them.
fn set_up() -> Text {
  sky = paint_sky()
  expect pot_of("Jar", [(1, "6"), (2, "23")]) == jar and new_pot("Cup") == cup
  plan = painter().get("/passages/{sky}/batch?grams=20&step=0.1")
  json.object().raw("scoop", plan.json_at("scoop")).raw("add", plan.json_at("add")).finish()
}

fn send(body: Str, pot: Int = cup) -> Reply { painter().post("/pots/{pot}/batches", body) }

fn is_untouched(pot: Int) -> Bool {
  contents(pot) == "0.000 g: " and painter().get("/pots/{pot}/entries").json_at("items") == "[]"
}

test "a plan that's sent as it came makes the color that it said, as ordinary entries" {
  with_server(() => {
    plan = set_up()
    reply = new_assistant("ann").post("/pots/{cup}/batches", plan)
    at = reply.json_at("at")
    expect reply.status() == 201
    expect reply.body
      == `{"id":7,"at":` + at + `,"pot_grams":20.000,"pot_mixture_id":6,"entry_ids":[6,7]}`
    expect contents(cup) == "20.000 g: 1453/5800 Blue, 4347/5800 White"
    expect contents(jar) == "10.100 g: 6/29 Blue, 23/29 White"
    expect painter().get("/pots/{jar}").int_at("mixture_id") == 4

    expect painter().get("/pots/{cup}/entries").json_at("items")
      == `[{"id":7,"noted_by":2,"kind":"squeeze","at":`
        + at
        + `,"pot_id":3,"grams":1.100,`
        + `"paint_id":1,"batch_id":1,"pot_grams":20.000,"pot_mixture_id":6},`
        + `{"id":6,"noted_by":2,"kind":"scoop","at":`
        + at
        + `,"pot_id":3,"grams":18.900,`
        + `"from_pot_id":2,"taken_mixture_id":4,"batch_id":1,"pot_grams":18.900,"pot_mixture_id":5}]`
    expect painter().get("/mixtures/6/ancestry").int_at("items.size") == 4

    expect refusal(send(`{"add":[{"paint_id":2,"grams":1}]}`)) == "409 pot_not_empty"
  })
}

test "a batch may be just a scoop, or just squeezes, which are noted in the order given" {
  with_server(() => {
    _ = set_up()
    expect send(`{"scoop":{"pot_id":2,"pot":"any name","mixture_id":4,"grams":29}}`)
        .json_at("entry_ids")
      == "[6]"
    expect contents(cup) == "29.000 g: 6/29 Blue, 23/29 White" and contents(jar) == "0.000 g: "

    expect send(`{"scoop":{"pot_id":3,"mixture_id":5,"grams":1},"add":null}`, pot: 1).status()
      == 201

    body = `{"scoop":null,"add":[{"paint_id":3,"paint":"","grams":1},{"paint_id":1,"grams":2}]}`
    expect send(body, pot: jar).json_at("entry_ids") == "[8,9]"
    expect contents(jar) == "3.000 g: 2/3 Blue, 1/3 Red"
    expect painter().get("/pots/{jar}/entries").int_at("items.0.paint_id") == 1
  })
}

test "a batch that's refused leaves nothing" {
  with_server(() => {
    plan = set_up()
    reddened = added(squeeze(jar, 3, "1"))
    expect refusal(send(plan)) == "409 pot_changed"
    expect take_back(reddened).status() == 204
    _ = added(weigh(jar, "18"))
    expect refusal(send(plan)) == "409 not_enough_paint"
    expect send(batch_of((jar, 4, "5"), [(1, "1"), (99, "1")])).status() == 404

    expect refusal(send(batch_of((jar, 4, "5"), [(1, "99995"), (2, "0.001")]))) == "409 pot_full"
    expect refusal(send(batch_of((1, 2, "1"), []))) == "409 pot_changed"
    expect refusal(send(batch_of((cup, 4, "1"), []))) == "400 same_pot"
    expect send(batch_of((99, 4, "1"), [])).status() == 404
    expect send(plan, pot: 99).status() == 404
    expect is_untouched(cup) and contents(jar) == "18.000 g: 6/29 Blue, 23/29 White"
  })
}

test "a batch with two faults is refused for the first" {
  with_server(() => {
    setups.set_up_morning()
    (source, target, future) = (setups.jar, setups.cup, setups.future)
    expect refusal(send(batch_of((999, 2, "1"), []), 999)) == "400 same_pot"
    expect refusal(send(batch_of((999, 2, "1"), []), source)) == "409 pot_not_empty"
    expect refusal(send(batch_of((source, 1, "1"), [], future), target)) == "409 pot_changed"
    expect refusal(send(batch_of((source, 2, "25"), [], future), target)) == "400 in_the_future"
    expect refusal(send(batch_of((source, 2, "25"), [(999, "1")]), target))
      == "409 not_enough_paint"
    expect contents(source) == "24.000 g: 1/4 Blue, 3/4 White" and is_untouched(target)
  })
}

test "a batch has to have something in it, with each paint once and each weight in range" {
  with_server(() => {
    _ = set_up()
    for body in [
      `{}`,
      `{"scoop":null,"add":[]}`,
      `{"scoop":{"pot_id":2,"grams":1}}`,
      batch_of(none, [(1, "1"), (2, "1"), (1, "2")]),
      batch_of(none, [(1, "0")]),
      batch_of((jar, 4, "0.0001"), []),
    ] {
      expect send(body).status() == 400
    }

    expect is_untouched(cup)
  })
}

test "a batch's entries have one time, which is in order for both of its pots" {
  with_server(() => {
    (red, source, target) = (new_paint("red"), new_pot("source"), new_pot("target"))
    _ = added(weigh(target, "0", at: "2027-01-02T00:00:00Z"))
    _ = added(squeeze(source, red, "10", at: "2027-01-04T00:00:00Z"))
    for (scooped, at, expected) in [
      (none, "2027-01-01T00:00:00Z", "409 out_of_order"),
      (some((source, 1, "1")), "2027-01-03T00:00:00Z", "409 out_of_order"),
      (none, "2027-03-02T00:00:00Z", "400 in_the_future"),
    ] {
      expect refusal(send(batch_of(scooped, [(red, "1")], at), target)) == expected
    }

    _ = added(send(batch_of((source, 1, "1"), [(red, "1")], at: "2027-01-04T00:00:00Z"), target))
    expect contents(target, at: "2027-01-03T23:59:59.999999Z") == "0.000 g: "
    expect contents(target, at: "2027-01-04T00:00:00Z") == "2.000 g: 1 red"

    // One with no time comes last, even if the clock is behind its source's last entry.
    last = weigh(source, "5").text_at("at")
    move_clock(-1h)
    expect send(batch_of((source, 1, "1"), [(red, "1")]), new_pot("third")).text_at("at") == last
  })
}

test "a batch counts once under its key, however late the retry, and whatever its names" {
  with_server(() => {
    plan = set_up()
    (client, path) = (painter().with_header("idempotency-key", "k"), "/pots/{cup}/batches")
    first = client.post(path, plan)
    again = client.post(path, plan)
    expect first.status() == 201 and again.status() == 201 and again.body == first.body

    _ = added(weigh(cup, "0"))
    move_clock(72h)
    for body in [plan, batch_of((jar, 4, "18.9"), [(1, "1.1")])] {
      expect refusal(client.post(path, body)) == "409 already_done"
    }

    expect contents(jar) == "10.100 g: 6/29 Blue, 23/29 White"
  })
}

test "a batch is undone whole, by any of its entries, once neither pot has a later one" {
  with_server(() => {
    plan = set_up()
    for (undone, other) in [(0, 1), (1, 0)] {
      batch = send(plan)
      ids = [batch.int_at("entry_ids.0"), batch.int_at("entry_ids.1")]
      topped_up = added(squeeze(jar, 2, "1"))
      expect contents(cup) == "20.000 g: 1453/5800 Blue, 4347/5800 White"
      for id in ids { expect refusal(take_back(id)) == "409 out_of_order" }
      expect take_back(topped_up).status() == 204

      painted = added(studio.coat(1, cup))
      for id in ids { expect refusal(take_back(id)) == "409 out_of_order" }
      expect take_back(painted).status() == 204

      expect take_back(ids[undone]).status() == 204
      expect is_untouched(cup) and contents(jar) == "29.000 g: 6/29 Blue, 23/29 White"
      expect take_back(ids[other]).status() == 404
    }
  })
}

test "an assistant can undo only their own batch" {
  with_server(() => {
    plan = set_up()
    (ann, bo) = (new_assistant("ann"), new_assistant("bo"))
    path = "/entries/{added(ann.post("/pots/{cup}/batches", plan))}"
    expect bo.delete(path).status() == 403 and ann.delete(path).status() == 204
    expect is_untouched(cup)
  })
}

test "when two assistants send one plan at once, and its pot has enough for one, only one gets it" {
  with_server(() => {
    plan = set_up()
    (people, targets) = ([new_assistant("ann"), new_assistant("bo")], [cup, new_pot("Tin")])
    replies = simulate(only: [], () => {
      tasks.map_index(2, i => people[i].post("/pots/{targets[i]}/batches", plan))
    })

    loser = if replies[0].status() == 201 { 1 } else { 0 }
    expect replies[1 - loser].status() == 201 and refusal(replies[loser]) == "409 not_enough_paint"
    expect is_untouched(targets[loser])
    expect contents(jar) == "10.100 g: 6/29 Blue, 23/29 White"
  })
}

test "of two batches into one pot at once, only one goes in, and a reader never sees half of it" {
  with_server(() => {
    (red, white, pot) = (new_paint("red"), new_paint("white"), new_pot("pot"))
    body = batch_of(none, [(red, "1"), (white, "2")])
    (statuses, seen) = simulate(
      only: [],
      () => tasks.all(
        () => tasks.map_index(2, _ => send(body, pot).status()),
        () => List.filled_by(4, _ => contents(pot)),
      ),
    )

    whole = "3.000 g: 1/3 red, 2/3 white"
    expect statuses.sorted() == [201, 409] and contents(pot) == whole
    expect seen.all(held => held == "0.000 g: " or held == whole)
  })
}

test "if a batch is undone as its source is topped up, it's either all gone or all there" {
  with_server(() => {
    batch = added(send(set_up()))
    (status, _) = simulate(only: [], () => {
      tasks.all(() => take_back(batch).status(), () => added(squeeze(jar, 2, "1")))
    })

    if status == 204 {
      expect is_untouched(cup) and contents(jar) == "30.000 g: 1/5 Blue, 4/5 White"
    } else {
      expect status == 409 and contents(cup) == "20.000 g: 1453/5800 Blue, 4347/5800 White"
      expect contents(jar) == "11.100 g: 202/1073 Blue, 871/1073 White"
    }
  })
}

test "a retry doesn't note a batch twice, even if a reply is lost" {
  with_server(() => {
    plan = set_up()
    (client, path) = (painter().with_header("idempotency-key", "k"), "/pots/{cup}/batches")
    _ = simulate(only: [:lost_reply], () => client.post(path, plan))
    expect client.post(path, plan).int_at("entry_ids.size") == 2
    expect contents(jar) == "10.100 g: 6/29 Blue, 23/29 White"
  })
}

// Entry 2 weighed the old jar at 9 g, at the very time of its squeeze.
const old_weighing: [Sql] = [
  """
    with noted as (
      insert into entry (noted_by, kind, at, pot_id, grams)
      values (1, 'weighing', '2027-01-01', 1, 9) returning *)
    insert into pot_state select id, pot_id, at, grams, 1 from noted
    """,
]

test "a pot that was filled before there were batches can give one, and its entries undo singly" {
  studio.with_server_from_before(database.create_batch, old_red_jar + old_weighing, () => {
    batch = added(send(batch_of((1, 1, "4"), [(1, "1")]), new_pot("Cup")))
    expect contents(1) == "5.000 g: 1 Red" and take_back(batch).status() == 204
    expect take_back(2).status() == 204 and contents(1) == "10.000 g: 1 Red"
  })
}
