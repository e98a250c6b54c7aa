// Who may call the server.
import server/access_test { Customer }
import server/scenarios { anonymous }
import ./studio { new_assistant, named, painter, with_server }

with scenarios

test "only the painter hands out tokens, and a new token ends the last one" {
  with_server(() => {
    ann = new_assistant("ann")
    expect ann.post("/paints", named("Umber")).status() == 201
    expect anonymous().post("/paints", named("Ochre")).status() == 401
    expect ann.post("/assistants", named("bo")).status() == 403
    expect ann.post("/assistants/2/token", "").status() == 403
    expect painter().get("/assistants").json_at("items") == `[{"id":2,"name":"ann"}]`

    expect painter().post("/assistants/2/token", "").status() == 201
    expect ann.post("/paints", named("Ochre")).status() == 401
  })
}

test "a revoked token stops working, and the painter's own can't be replaced" {
  with_server(() => {
    ann = new_assistant("ann")
    expect painter().delete("/assistants/2/token").status() == 204
    expect ann.post("/paints", named("Ochre")).status() == 401
    expect painter().post("/assistants/1/token", "").status() == 404
  })
}

fn set_up_assistant(name: Str) -> Customer {
  Customer { people: [new_assistant(name)], staff: [painter()], staff_only: ["/assistants/*"] }
}

// This finds each route by itself.
test "no route lets a stranger in, or lets an assistant manage the others" {
  set_time_limit(5m)
  access_test.run(with_server, set_up_assistant, [:shared("/*")])
}
