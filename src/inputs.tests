import sim
import sql
import server/scenarios
import server/test_db
import ./database
import ./studio

// What a reader sees at one place in a name, and each way that it may have been typed.
table Sign   | spellings: [Str] {
  e          | ["e", "E"]
  e_acute    | ["é", "É", "e\u{301}", "E\u{301}"]
  i          | ["i", "I", "ı", "İ", "I\u{307}", "i\u{307}"]
  i_acute    | ["í", "Í", "ı\u{301}", "İ\u{301}"]
  i_ogonek   | ["į", "Į", "ı\u{328}", "İ\u{328}"]
  z          | ["z", "Z"]
  z_dotted   | ["ż", "Ż", "z\u{307}"]
  apostrophe | ["'", "‘", "’"]
  quote      | ["\"", "“", "”"]
  prime      | ["′"]
  joiner     | ["\u{2063}"]
  two_words  | ["a b", "A  B", "a\u{a0}b", "a \u{3000}b"]
  one_word   | ["ab"]
}

const unseen: [Str] = ["", "\u{ad}", "\u{200b}", "\u{200c}", "\u{200d}", "\u{2060}", "\u{feff}"]

// Types the signs in ways that are drawn at random, with unseen characters anywhere among them.
fn typed(signs: [Sign]) -> Named {
  var name = ""
  for sign in signs {
    for char in sign.spellings[Sim.below(sign.spellings.size)].chars {
      name.add("{unseen[Sim.below(unseen.size)]}{char}")
    }
  }

  Named { name: name + unseen[Sim.below(unseen.size)] }
}

type Signs = List<Sign> where 1 <= it.size <= 8

test "a name has one key, however it's typed" (signs: Signs) {
  expect typed(signs).key() == typed(signs).key()
}

test "names that differ in any one sign have different keys" (rest: Signs) {
  keys = Sign.all.map(sign => typed(rest + [sign] + rest).key())
  expect Set.of(keys).size == Sign.all.size
}

// Each name of three of these, with the key that it had when only case and spaces were evened out.
const old_names: [Sql] = [
  """
    with sign (typed) as (
      select regexp_split_to_table(
        U&'eizı''‘’"“”′ \\0301\\0307\\0328\\00AD\\200B\\200C\\200D\\2060\\2063\\FEFF', ''))
    insert into paint (name, name_key)
    select name, btrim(regexp_replace(normalize(name, nfc), ' +', ' ', 'g'))
    from sign a, sign b, sign c, concat(a.typed, b.typed, c.typed) name
    on conflict do nothing
    """,
]

test "an upgrade takes the key of each name that was saved, and of no other name" with scenarios {
  studio.with_server_from_before(database.simplify_name_keys, old_names, () => {
    rows = test_db.rows("select name, name_key from paint")
      .map(row => { (row[0] else panic("a name"), row[1] else panic("a key")) })

    taken = Set.of(rows.map(((_, key)) => key))
    for (name, saved_key) in rows {
      key = Named { name: Name.of(name) else continue }.key()
      expect taken.has(key)
      expect Named { name: saved_key }.key() == key
    }
  })
}
