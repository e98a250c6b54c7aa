import sim
import sql
import server/scenarios
import server/test_db
import ./database
import ./studio { added, items_in, named, new_paint, painter, refusal, with_server }

with scenarios

// Adds a canvas, and returns each path that takes a name.
fn lists_of_names() -> List<Text> {
  canvas = added(painter().post("/canvases", named("Harbor")))
  ["/paints", "/pots", "/canvases", "/canvases/{canvas}/passages"]
}

fn is_taken(path: Str, name: Str) -> Bool {
  refusal(painter().post(path, named(name))) == "409 name_taken"
}

fn names_in(path: Str) -> List<Text> {
  items_in(painter().get(path)).map(item => item.text_at("name"))
}

test "a tube can't be listed twice, however its name is typed" {
  with_server(() => {
    _ = new_paint("Burnt Umber")
    for name in ["Burnt Umber", "burnt umber", " Burnt  Umber "] {
      expect painter().post("/paints", named(name)).status() == 409
    }
  })
}

test "a name isn't new just because it has another kind of space" {
  with_server(() => {
    for path in lists_of_names() {
      _ = added(painter().post(path, named("Burnt Umber")))
      for space in ["\u{a0}", "\u{3000}", " \u{2009}", "\u{b}", "\u{85}"] {
        expect painter().post(path, named("Burnt{space}Umber")).status() == 409
      }
    }
  })
}

// Each table has a name with every kind of space, and two pairs that differ only in their spaces.
const old_spaces: [Sql] = [
  """
    insert into paint (name, name_key) select name, name from unnest(array[
      U&'a\\000B\\000C\\0085\\00A0\\1680 \\2002\\200A\\2028\\2029\\202F\\205F\\3000b',
      U&'c\\00A0d', 'c d', U&'e\\00A0f', U&'e\\3000f']) name
    """,
  "insert into pot (name, name_key) select name, name from paint",
  "insert into canvas (name, name_key) select name, name from paint",
  """
    insert into passage (canvas_id, name, name_key)
    select canvas.id, paint.name, paint.name from canvas, paint
    """,
]

test "names that were saved with other spaces are all kept, and can't be added again" {
  studio.with_server_from_before(database.respace_name_keys, old_spaces, () => {
    for path in ["/paints", "/pots", "/canvases", "/canvases/1/passages", "/canvases/2/passages"] {
      for name in ["a b", "a\u{a0}b", "c d", "c\u{a0}d", "e f", "e\u{3000}f"] {
        expect painter().post(path, named(name)).status() == 409
      }

      expect painter().get(path).int_at("items.size") == 5
    }
  })
}

test "a name can't be blank or very long" {
  with_server(() => {
    for name in ["", "  ", "x".repeat(101), "a\0b"] {
      expect painter().post("/paints", named(name)).status() == 400
    }
  })
}

const twins: [(Str, Str)] = [
  ("Payne's Grey", "Payne’s Grey"),
  ("Kırmızı", "KIRMIZI"),
  ("ÇİVİT", "Çivit"),
  ("Titanium White", "Titanium \u{200b} White"),
  ("Ultramarine", "Ultra\u{ad}marine"),
  ("“Old”\u{feff} Rose", "\"Old\" Rose"),
]

test "a name isn't new for a curly quote, a Turkish i or an invisible character" {
  with_server(() => {
    for path in lists_of_names() {
      for (first, second) in twins {
        _ = added(painter().post(path, named(first)))
        expect is_taken(path, second) and names_in(path).has(first)
      }

      for blank in ["\u{200b}", "\u{ad} \u{200c}\u{200d}\u{a0}\u{2060}\u{feff}"] {
        expect painter().post(path, named(blank)).status() == 400
      }

      // The last has a Cyrillic o.
      for name in ["Rose", "Rosé", "Davy's Grey", "Davys Grey", "Davy`s Grey", "R\u{43e}se"] {
        _ = added(painter().post(path, named(name)))
      }
    }
  })
}

// The keys are those that were given before quotes, i's and invisible characters were evened out.
const old_twins: [Sql] = [
  """
    insert into paint (name, name_key) values
      ('Payne''s Grey', 'payne''s grey'), ('Payne’s Grey', 'payne’s grey'),
      ('Hooker’s Green', 'hooker’s green'), ('ÇİVİT', U&'çi\\0307vi\\0307t'), (U&'\\200B', U&'\\200B')
    """,
  "insert into pot (name, name_key) select name, name_key from paint",
  "insert into canvas (name, name_key) select name, name_key from paint",
  """
    insert into passage (canvas_id, name, name_key)
    select canvas.id, paint.name, paint.name_key from canvas, paint
    """,
]

test "such names that were saved before can all be used, and can't be added again" {
  studio.with_server_from_before(database.simplify_name_keys, old_twins, () => {
    expect names_in("/paints")
      == ["Payne's Grey", "Payne’s Grey", "Hooker’s Green", "ÇİVİT", "\u{200b}"]
    pot = studio.pot_of("Jar", [(1, "1"), (2, "1"), (3, "1"), (4, "1"), (5, "1")])
    expect painter().get("/pots/{pot}").int_at("shares.size") == 5
    for path in ["/paints", "/pots", "/canvases", "/canvases/1/passages", "/canvases/2/passages"] {
      for name in ["PAYNE'S GREY", "Payne’s Grey", "Hooker's Green", "çivit"] {
        expect is_taken(path, name)
      }
    }
  })
}

test "a name may have 100 characters of any size, and is listed with all of its spaces" {
  with_server(() => {
    for path in lists_of_names() {
      for name in ["{"é".repeat(99)}x", " Burnt  Umber "] {
        _ = added(painter().post(path, named(name)))
        expect names_in(path).has(name)
      }
    }
  })
}

// What a reader sees at one place in a name, and each way that it may have been typed.
table Sign   | spellings: [Str] {
  e          | ["e", "E"]
  e_acute    | ["é", "É", "e\u{301}", "E\u{301}"]
  i          | ["i", "I", "ı", "İ", "I\u{307}", "i\u{307}"]
  i_acute    | ["í", "Í", "ı\u{301}", "İ\u{301}"]
  i_ogonek   | ["į", "Į", "ı\u{328}", "İ\u{328}"]
  z          | ["z", "Z"]
  z_dotted   | ["ż", "Ż", "z\u{307}"]
  apostrophe | ["'", "‘", "’"]
  quote      | ["\"", "“", "”"]
  prime      | ["′"]
  joiner     | ["\u{2063}"]
  two_words  | ["a b", "A  B", "a\u{a0}b", "a \u{3000}b"]
  one_word   | ["ab"]
}

const unseen: [Str] = ["", "\u{ad}", "\u{200b}", "\u{200c}", "\u{200d}", "\u{2060}", "\u{feff}"]

// Types the signs in ways that are drawn at random, with unseen characters anywhere among them.
fn typed(signs: [Sign]) -> Named {
  var name = ""
  for sign in signs {
    for char in sign.spellings[Sim.below(sign.spellings.size)].chars {
      name.add("{unseen[Sim.below(unseen.size)]}{char}")
    }
  }

  Named { name: name + unseen[Sim.below(unseen.size)] }
}

type Signs = List<Sign> where 1 <= it.size <= 8

test "a name has one key, however it's typed" (signs: Signs) {
  expect typed(signs).key() == typed(signs).key()
}

test "names that differ in any one sign have different keys" (rest: Signs) {
  keys = Sign.all.map(sign => typed(rest + [sign] + rest).key())
  expect Set.of(keys).size == Sign.all.size
}

// Each name of three of these, with the key that it had when only case and spaces were evened out.
const old_names: [Sql] = [
  """
    with sign (typed) as (
      select regexp_split_to_table(
        U&'eizı''‘’"“”′ \\0301\\0307\\0328\\00AD\\200B\\200C\\200D\\2060\\2063\\FEFF', ''))
    insert into paint (name, name_key)
    select name, btrim(regexp_replace(normalize(name, nfc), ' +', ' ', 'g'))
    from sign a, sign b, sign c, concat(a.typed, b.typed, c.typed) name
    on conflict do nothing
    """,
]

test "an upgrade takes the key of each name that was saved, and of no other name" {
  studio.with_server_from_before(database.simplify_name_keys, old_names, () => {
    rows = test_db.rows("select name, name_key from paint")
      .map(row => { (row[0] else panic("a name"), row[1] else panic("a key")) })

    taken = Set.of(rows.map(((_, key)) => key))
    for (name, saved_key) in rows {
      key = Named { name: Name.of(name) else continue }.key()
      expect taken.has(key)
      expect Named { name: saved_key }.key() == key
    }
  })
}
