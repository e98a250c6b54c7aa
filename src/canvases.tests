import server/scenarios
import ./studio { added, named, painter, with_server }

with scenarios

test "a passage's name is its own only within its canvas" {
  with_server(() => {
    harbor = added(painter().post("/canvases", named("Harbor")))
    field = added(painter().post("/canvases", named("Field")))
    expect painter().post("/canvases", named("harbor")).status() == 409
    expect painter().get("/canvases").int_at("items.size") == 2

    for canvas in [harbor, field] {
      _ = added(painter().post("/canvases/{canvas}/passages", named("sky")))
    }

    expect painter().post("/canvases/{harbor}/passages", named("Sky")).status() == 409
    expect painter().get("/canvases/{field}/passages").json_at("items") == `[{"id":2,"name":"sky"}]`
    expect painter().post("/canvases/99/passages", named("sky")).status() == 404
    expect painter().get("/canvases/99/passages").status() == 404
  })
}
