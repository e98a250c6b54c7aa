import server/scenarios { Reply, anonymous }
import ./studio { added, coat, contents, new_paint, new_passage, painter, pot_of, with_server }

with scenarios

// Pot 1 has had 10 g Blue and 30 g White, and has given 16 g for passage 1.
fn set_up() {
  jar = pot_of("Jar", [(new_paint("Blue"), "10"), (new_paint("White"), "30")])
  _ = added(coat(new_passage("Sky"), jar, "16"))
}

fn refusal(reply: Reply) -> Text {
  expect reply.status() == 400
  "{reply.text_at("code")} {reply.text_at("field")}"
}

const new_year: Str = "2026-01-01T00:00:00Z"

test "a query field that its route doesn't take is refused, and changes nothing" {
  with_server(() => {
    set_up()
    for (target, field) in [
      ("/passages/1/retouch?min_gram=50", "min_gram"),
      ("/passages/1/retouch?at={new_year}", "at"),
      ("/passages/1/batch?grams=20&step=1&pot_id=1", "pot_id"),
      ("/pots/1?time={new_year}", "time"),
      ("/paints?afer=1", "afer"),
    ] {
      expect refusal(painter().get(target)) == "unknown_name {field}"
    }

    expect refusal(painter().post("/pots/1/squeezes?at={new_year}", `{"paint_id":1,"grams":1}`))
      == "unknown_name at"
    expect contents(1) == "24.000 g: 1/4 Blue, 3/4 White"
  })
}

test "a route's own fields still work, the health check takes any, and a stranger gets 401" {
  with_server(() => {
    set_up()
    retouch = painter().get("/passages/1/retouch?min_grams=50")
    expect retouch.text_at("plan.pot.name") == "Jar" and retouch.int_at("plan.add.size") == 2
    expect retouch.text_at("plan.add.0.grams.rounded") == "6.500"
    expect retouch.text_at("plan.add.1.grams.rounded") == "19.500"

    expect painter().get("/pots?at={new_year}&limit=1").status() == 200
    expect anonymous().get("/healthz?x=1").status() == 200
    expect anonymous().get("/paints?x=1").status() == 401
  })
}
