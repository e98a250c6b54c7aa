import server/scenarios
import ./studio { new_paint, named, painter, with_server }

with scenarios

test "a tube can't be listed twice, however its name is typed" {
  with_server(() => {
    _ = new_paint("Burnt Umber")
    for name in ["Burnt Umber", "burnt umber", " Burnt  Umber "] {
      expect painter().post("/paints", named(name)).status() == 409
    }
  })
}

test "a name can't be blank or very long" {
  with_server(() => {
    for name in ["", "  ", "x".repeat(101), "a\0b"] {
      expect painter().post("/paints", named(name)).status() == 400
    }
  })
}
