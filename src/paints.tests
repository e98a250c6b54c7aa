import server/scenarios
import ./studio { added, new_paint, named, painter, with_server }

with scenarios

test "a tube can't be listed twice, however its name is typed" {
  with_server(() => {
    _ = new_paint("Burnt Umber")
    for name in ["Burnt Umber", "burnt umber", " Burnt  Umber "] {
      expect painter().post("/paints", named(name)).status() == 409
    }
  })
}

test "a name isn't new just because it has another kind of space" {
  with_server(() => {
    canvas = added(painter().post("/canvases", named("Harbor")))
    for path in ["/paints", "/pots", "/canvases", "/canvases/{canvas}/passages"] {
      _ = added(painter().post(path, named("Burnt Umber")))
      for space in ["\u{a0}", "\u{3000}", " \u{2009}", "\u{b}", "\u{85}"] {
        expect painter().post(path, named("Burnt{space}Umber")).status() == 409
      }
    }
  })
}

// Each table has a name with every kind of space, and two pairs that differ only in their spaces.
const old_names: [Sql] = [
  """
    insert into paint (name, name_key) select name, name from unnest(array[
      U&'a\\000B\\000C\\0085\\00A0\\1680 \\2002\\200A\\2028\\2029\\202F\\205F\\3000b',
      U&'c\\00A0d', 'c d', U&'e\\00A0f', U&'e\\3000f']) name
    """,
  "insert into pot (name, name_key) select name, name from paint",
  "insert into canvas (name, name_key) select name, name from paint",
  """
    insert into passage (canvas_id, name, name_key)
    select canvas.id, paint.name, paint.name from canvas, paint
    """,
]

test "names that were saved with other spaces are all kept, and can't be added again" {
  studio.with_upgraded_server(shipped: 24, old_names, () => {
    for path in ["/paints", "/pots", "/canvases", "/canvases/1/passages", "/canvases/2/passages"] {
      for name in ["a b", "a\u{a0}b", "c d", "c\u{a0}d", "e f", "e\u{3000}f"] {
        expect painter().post(path, named(name)).status() == 409
      }

      expect painter().get(path).int_at("items.size") == 5
    }
  })
}

test "a name can't be blank or very long" {
  with_server(() => {
    for name in ["", "  ", "x".repeat(101), "a\0b"] {
      expect painter().post("/paints", named(name)).status() == 400
    }
  })
}
