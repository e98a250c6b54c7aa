// The studios that scenes in several files start from.
import sql
import server/scenarios { set_peer }
import ./studio { added, coat, new_paint, new_passage, new_pot, pot_of, squeeze }

pub const blue = 1
pub const white = 2
pub const jar = 1
pub const sky = 1
pub const sky_coat = 3

// Jar gets 10 g Blue and 30 g White, which makes mixture 2, and gives 16 g for a coat on Sky.
pub fn set_up_jar_and_sky(mixed_at: Str? = none, painted_at: Str? = none) {
  expect new_paint("Blue") == blue and new_paint("White") == white
  expect new_pot("Jar") == jar and new_passage("Sky") == sky
  _ = (added(squeeze(jar, blue, "10", mixed_at)), added(squeeze(jar, white, "30", mixed_at)))
  expect added(coat(sky, jar, "16", painted_at)) == sky_coat
}

pub const red = 3
pub const cup = 2

pub const ten_oclock: Str = "2026-01-05T10:00:00Z"
pub const future: Str = "2099-01-01T00:00:00Z"

// The same, mixed at 09:00 and painted at 11:00, with the paint Red and the empty pot Cup.
pub fn set_up_morning() {
  set_up_jar_and_sky(mixed_at: "2026-01-05T09:00:00Z", painted_at: "2026-01-05T11:00:00Z")
  expect new_paint("Red") == red and new_pot("Cup") == cup
}

// Lists Blue, White, Red and Black as paints 1 to 4. Returns a passage that's 1/4 Blue and 3/4
// White, having used up the pot that it was painted from.
pub fn paint_sky() -> Int {
  for name in ["Blue", "White", "Red", "Black"] { _ = new_paint(name) }
  passage = new_passage("sky")
  _ = added(coat(passage, pot_of("used up", [(1, "1"), (2, "3")]), "4"))
  passage
}

// Fills 40 pots, and delays each reply from the database. A search reads each pot's mixture in
// turn, so it then takes over 4 s.
pub fn make_searches_slow() {
  expect new_paint("Blue") == blue
  for at in 0..40 { _ = pot_of("pot {at}", [(blue, "10")]) }
  set_peer("sql", :slow(100ms))
}

// What an older build left after 10 g of Red was squeezed into Jar, as entry 1 and mixture 1.
pub const old_red_jar: [Sql] = [
  "insert into paint (name, name_key) values ('Red', 'red')",
  "insert into pot (name, name_key) values ('Jar', 'jar')",
  """
    do $$ begin
      insert into entry (noted_by, kind, at, pot_id, grams, paint_id)
      values (1, 'squeeze', '2027-01-01', 1, 10, 1);
      insert into mixture (entry_id, base_grams) values (1, 0);
      insert into mixture_part values (1, 1, decode('01', 'hex'));
      insert into pot_state values (1, 1, '2027-01-01', 10, 1);
    end $$
    """,
]
