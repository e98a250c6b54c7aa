import server/scenarios { Reply, anonymous }
import ./setups { set_up_jar_and_sky }
import ./studio { contents, painter, refusal, with_server }

with scenarios

// Returns the query field that a request was refused for having.
fn stray_field(reply: Reply) -> Text {
  expect refusal(reply) == "400 unknown_name"
  reply.text_at("field")
}

const new_year: Str = "2026-01-01T00:00:00Z"

test "a query field that its route doesn't take is refused, and changes nothing" {
  with_server(() => {
    set_up_jar_and_sky()
    for (target, field) in [
      ("/passages/1/retouch?min_gram=50", "min_gram"),
      ("/passages/1/retouch?at={new_year}", "at"),
      ("/passages/1/batch?grams=20&step=1&pot_id=1", "pot_id"),
      ("/pots/1?time={new_year}", "time"),
      ("/paints?afer=1", "afer"),
    ] {
      expect stray_field(painter().get(target)) == field
    }

    expect stray_field(painter().post("/pots/1/squeezes?at={new_year}", `{"paint_id":1,"grams":1}`))
      == "at"
    expect contents(1) == "24.000 g: 1/4 Blue, 3/4 White"
  })
}

test "a route's own fields still work, the health check takes any, and a stranger gets 401" {
  with_server(() => {
    set_up_jar_and_sky()
    retouch = painter().get("/passages/1/retouch?min_grams=50")
    expect retouch.text_at("plan.pot.name") == "Jar" and retouch.int_at("plan.add.size") == 2
    expect retouch.text_at("plan.add.0.grams.rounded") == "6.500"
    expect retouch.text_at("plan.add.1.grams.rounded") == "19.500"

    expect painter().get("/pots?at={new_year}&limit=1").status() == 200
    expect anonymous().get("/healthz?x=1").status() == 200
    expect anonymous().get("/paints?x=1").status() == 401
  })
}

// Each field that any route takes, a few that none does, and a value that suits none of them.
const fields: [Str] = [
  "after", "limit", "at", "min_grams", "grams", "step", "id", "AT", "at[]", "é",
]

const nonsense: Str = "nonsense"

// Returns each route's method and a path to it, apart from the health check's.
fn routes() -> List<(Text, Text)> {
  scenarios.served_routes()
    .filter(((_, pattern)) => pattern != "/healthz")
    .map(((method, pattern)) => (method, pattern.replace(":id", "1")))
}

// If a route used the field, it would object to the value. So any other reply means it was ignored.
test "no route ignores a query field" {
  set_time_limit(2m)
  with_server(() => {
    set_up_jar_and_sky()
    expect routes().size >= 28
    for (method, path) in routes() {
      for field in fields {
        needed: List<Str> = if path.ends_with("/batch") { ["grams", "step"] } else { [] }
        others = needed.filter(name => name != field).map(name => "&{name}=1").join("")
        reply = painter().call(method, "{path}?{field.percent_encode()}={nonsense}{others}", "")
        expect reply.status() == 400 and reply.text_at("error").starts_with(field)
      }
    }
  })
}

test "every list can be paged, and every retouch takes a least weight" {
  with_server(() => {
    set_up_jar_and_sky()
    for (method, path) in routes() {
      if method != "GET" or path.ends_with("/batch") { continue }
      if painter().get(path).contains(`"items"`) {
        expect painter().get("{path}?after=&limit=1").status() == 200
      } else if path.ends_with("/retouch") {
        expect painter().get("{path}?min_grams=1").status() == 200
      }
    }
  })
}

test "a caller who may not use a route is told that, whatever the query" {
  with_server(() => {
    ann = studio.new_assistant("ann")
    for (method, path) in routes() {
      expect anonymous().call(method, "{path}?x=1", "").status() == 401
      if path.starts_with("/assistants") {
        expect ann.call(method, "{path}?x=1", "").status() == 403
      }
    }
  })
}

test "a field is refused even if it has no value or no name, or comes twice" {
  with_server(() => {
    for (query, field) in [("x", "x"), ("x=", "x"), ("limit=1&&x=1", "x"), ("x=1;limit=1", "x")] {
      expect stray_field(painter().get("/paints?{query}")) == field
    }

    for query in ["=1", "%ff=1", "%zz=1", "%00=1", "limit=1&limit=2"] {
      expect painter().get("/paints?{query}").status() == 400
    }

    for query in ["", "&", "l%69mit=1", "limit=1&after="] {
      expect painter().get("/paints?{query}").status() == 200
    }

    expect painter().call("HEAD", "/paints?limit=1", "").status() == 200
    expect painter().call("HEAD", "/paints?x=1", "").status() == 400
  })
}
