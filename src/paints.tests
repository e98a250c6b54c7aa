import server/scenarios
import ./studio { added, new_paint, named, painter, with_server }

with scenarios

test "a tube can't be listed twice, however its name is typed" {
  with_server(() => {
    _ = new_paint("Burnt Umber")
    for name in ["Burnt Umber", "burnt umber", " Burnt  Umber "] {
      expect painter().post("/paints", named(name)).status() == 409
    }
  })
}

test "a name isn't new just because it has another kind of space" {
  with_server(() => {
    canvas = added(painter().post("/canvases", named("Harbor")))
    for path in ["/paints", "/pots", "/canvases", "/canvases/{canvas}/passages"] {
      _ = added(painter().post(path, named("Burnt Umber")))
      for space in ["\u{a0}", "\u{3000}", " \u{2009}", "\u{b}", "\u{85}"] {
        expect painter().post(path, named("Burnt{space}Umber")).status() == 409
      }
    }
  })
}

test "a name can't be blank or very long" {
  with_server(() => {
    for name in ["", "  ", "x".repeat(101), "a\0b"] {
      expect painter().post("/paints", named(name)).status() == 400
    }
  })
}
