// Sends the database what a faulty route, or another program, might.
import sql
import server/scenarios
import server/test_db
import ./studio {
  added, coat, contents, new_paint, new_passage, new_pot, pot_of, scoop, squeeze, weigh,
  with_server,
}

with scenarios

// Runs the statements in one transaction, and returns the rule that refuses them, if any does.
fn rule_broken_by(statements: [sql.Statement]) -> Text? {
  with db.Pool = db.new_pool(), db.Db = test_db.of_scene() {
    db.transaction(tx => {
      for statement in statements { tx.execute(statement) }
    }) catch e {
      if e.cause is :constraint(name) | :foreign_key(name) { return name }
      reason = "{e.reason}"
      return reason.strip_prefix("it broke the rule ") else fail e
    }
  }

  none
}

test "the database refuses to rewrite what was recorded" {
  with_server(() => {
    pot = pot_of("pot", [(new_paint("red"), "10"), (new_paint("white"), "10")])
    with db.Pool = db.new_pool(), db.Db = test_db.of_scene() {
      expect db.execute("update mixture_part set parts = parts || parts") fails _
      expect db.execute("update mixture set base_grams = base_grams * 2") fails _
      expect db.execute("update pot_state set grams = 1") fails _
      expect db.execute("update entry set grams = 1") fails _
      expect db.execute("update pot set name = 'other'") == 1
    }

    expect contents(pot) == "20.000 g: 1/2 red, 1/2 white"
  })
}

test "the database refuses to delete one paint from a mixture" {
  with_server(() => {
    pot = pot_of("pot", [(new_paint("red"), "10"), (new_paint("white"), "10")])
    with db.Pool = db.new_pool(), db.Db = test_db.of_scene() {
      expect db.execute("delete from mixture_part where paint_id = 2") fails _
    }

    expect contents(pot) == "20.000 g: 1/2 red, 1/2 white"
  })
}

test "a paint can't be added to a saved mixture" {
  with_server(() => {
    (red, white) = (new_paint("red"), new_paint("white"))
    (source, target) = (pot_of("source", [(red, "10")]), new_pot("target"))
    _ = added(scoop(from: source, to: target, "10"))
    _ = added(squeeze(source, white, "1"))

    // No pot holds the first any longer, and one still holds the second.
    expect rule_broken_by(["insert into mixture_part values (1, 2, 'a')"]) == "mixture_is_closed"
    expect rule_broken_by(["insert into mixture_part values (2, 2, 'a')"]) == "mixture_is_closed"
    expect contents(target) == "10.000 g: 1 red"
  })
}

fn weighing_of(pot: Int, grams: Int, mixture: Int?, at: Str) -> sql.Statement {
  """
    with noted as (
      insert into entry (noted_by, kind, at, pot_id, grams)
      values (1, 'weighing', {at}::text::timestamptz, {pot}, {grams}) returning *)
    insert into pot_state (entry_id, pot_id, at, grams, mixture_id)
    select id, pot_id, at, grams, {mixture} from noted
    """
}

test "a state can't be slipped in before a pot's later one" {
  with_server(() => {
    (red, white, pot) = (new_paint("red"), new_paint("white"), new_pot("pot"))
    _ = added(squeeze(pot, red, "10", at: "2027-01-02T00:00:00Z"))
    _ = added(squeeze(pot, white, "10", at: "2027-01-04T00:00:00Z"))

    for day in ["2027-01-02 00:00Z", "2027-01-03 00:00Z"] {
      expect rule_broken_by([weighing_of(pot, 5, 1, at: day)]) == "state_or_batch_is_added_last"
      expect rule_broken_by([weighing_of(pot, 0, none, at: day)]) == "state_or_batch_is_added_last"
    }

    expect rule_broken_by([weighing_of(pot, 5, 2, at: "2027-01-04 00:00Z")]) is none
    expect contents(pot, at: "2027-01-03T00:00:00Z") == "10.000 g: 1 red"
    expect contents(pot) == "5.000 g: 1/2 red, 1/2 white"
  })
}

fn rule_broken_by_deleting(entry: Int) -> Text? {
  rule_broken_by([
    "delete from pot_state where entry_id = {entry}",
    "delete from mixture_part where mixture_id in (select id from mixture where entry_id = {entry})",
    "delete from mixture where entry_id = {entry}",
    "delete from entry where id = {entry}",
  ])
}

test "a state that a later entry was built on can't be deleted" {
  with_server(() => {
    (source, target) = (pot_of("source", [(new_paint("red"), "10")]), new_pot("target"))
    weighed = added(weigh(source, "8"))
    scooped = added(scoop(from: source, to: target, "3"))
    unweighed = added(coat(new_passage("sky"), source))
    topped_up = added(squeeze(source, new_paint("white"), "5"))

    // No foreign key protects these. Only the pot that the scoop came from has a later entry.
    expect rule_broken_by_deleting(weighed) == "state_is_deleted_last"
    expect rule_broken_by_deleting(scooped) == "state_is_deleted_last"
    expect contents(source) == "10.000 g: 1/2 red, 1/2 white"

    for entry in [unweighed, topped_up, scooped, weighed] {
      expect rule_broken_by_deleting(entry) is none
    }

    expect contents(source) == "10.000 g: 1 red"
  })
}

test "half of a scoop can't be deleted" {
  with_server(() => {
    (source, target) = (pot_of("source", [(new_paint("red"), "10")]), new_pot("target"))
    scooped = added(scoop(from: source, to: target, "3"))
    for pot in [source, target] {
      expect rule_broken_by(["delete from pot_state where entry_id = {scooped} and pot_id = {pot}"])
        == "states_go_with_their_entry"
    }
  })
}

// Pot 1 holds 10 g of mixture 2, having held mixture 1. Pot 2 holds 5 g of mixture 3.
fn set_up_two_pots() {
  (red, white) = (new_paint("red"), new_paint("white"))
  _ = pot_of("pink", [(red, "5"), (white, "5")])
  _ = pot_of("white", [(white, "5")])
  _ = new_passage("sky")
}

// The rows of a scoop of 4 g from pot 1 to pot 2. The defaults are right.
data ScoopRows {
  taken: Int = 2,
  base_grams: Int = 5,
  source_grams: Int? = 6,
  source_mixture: Int = 2,
  target_grams: Int = 9,
  target_mixture: Int = 100,
}

fn rule_broken_by_scoop(rows: ScoopRows) -> Text? {
  rule_broken_by([
    """
      insert into entry (id, noted_by, kind, at, pot_id, grams, from_pot_id, taken_mixture_id)
      values (100, 1, 'scoop', now(), 2, 4, 1, {rows.taken})
      """,
    "insert into mixture values (100, 100, 3, {rows.base_grams})",
    "insert into mixture_part values (100, 1, decode('02', 'hex')), (100, 2, decode('07', 'hex'))",
    """
      insert into pot_state select 100, 1, now(), {rows.source_grams}::bigint, {rows.source_mixture}
      where {rows.source_grams is not none}
      """,
    "insert into pot_state values (100, 2, now(), {rows.target_grams}, {rows.target_mixture})",
  ])
}

test "a scoop has to move its weight, of the color that its pot had" {
  with_server(() => {
    set_up_two_pots()
    for rows in [
      ScoopRows { taken: 1 },
      ScoopRows { source_grams: 10 },
      ScoopRows { source_grams: 5 },
      ScoopRows { source_mixture: 1 },
      ScoopRows { base_grams: 6, target_grams: 10 },
    ] {
      expect rule_broken_by_scoop(rows) == "state_follows_from_any_entry"
    }

    for rows in [
      ScoopRows { source_grams: none },
      ScoopRows { base_grams: 4 },
      ScoopRows { target_mixture: 3 },
    ] {
      expect rule_broken_by_scoop(rows) == "entry_is_carried_out"
    }

    expect rule_broken_by_scoop(ScoopRows {}) is none
    expect contents(2) == "9.000 g: 2/9 red, 7/9 white"
  })
}

// The rows of a coat of 4 g from pot 1. The defaults are right.
data CoatRows { taken: Int = 2, pot: Int = 1, left: Int = 6, state_is_later_by: Duration = 0s }

fn rule_broken_by_coat(rows: CoatRows) -> Text? {
  rule_broken_by([
    """
      insert into entry (id, noted_by, kind, at, pot_id, grams, passage_id, taken_mixture_id)
      values (100, 1, 'coat', now(), 1, 4, 1, {rows.taken})
      """,
    """
      insert into pot_state
      values (100, {rows.pot}, now() + {rows.state_is_later_by}, {rows.left}, 2)
      """,
  ])
}

test "a coat has to take its weight from its pot, of the color that it had" {
  with_server(() => {
    set_up_two_pots()
    for rows in [
      CoatRows { taken: 1 },
      CoatRows { pot: 2, left: 1 },
      CoatRows { left: 10 },
      CoatRows { state_is_later_by: 1s },
    ] {
      expect rule_broken_by_coat(rows) == "state_follows_from_any_entry"
    }

    expect rule_broken_by_coat(CoatRows {}) is none
  })
}

test "a weighing can't add paint or change its color" {
  with_server(() => {
    set_up_two_pots()
    at = "2027-04-01 00:00Z"
    expect rule_broken_by([weighing_of(1, 11, 2, at)]) == "state_follows_from_any_entry"
    expect rule_broken_by([weighing_of(1, 9, 1, at)]) == "state_follows_from_any_entry"
    expect rule_broken_by([weighing_of(new_pot("new"), 1, 1, at)]) == "state_follows_from_any_entry"
    expect rule_broken_by([weighing_of(1, 10, 2, at)]) is none
  })
}

// The rows of an addition of 1 g of red, which is a scoop if it has a `source`. Its mixture has the
// same id as its entry. A scoop is from mixture 1, and leaves 9 g.
data AdditionRows {
  id: Int,
  pot: Int = 2,
  base: Int? = none,
  base_grams: Int = 0,
  source: Int? = none,
  batch: Int? = 1,
  noted_by: Int = 1,
  at: Text = "2027-04-01 00:00Z",
}

fn AdditionRows.statements(self) -> List<sql.Statement> {
  (kind, paint, taken) = if @source is none {
    ("squeeze", some(1), none)
  } else {
    ("scoop", none, some(1))
  }

  [
    """
      insert into entry (
        id, noted_by, kind, at, pot_id, grams, paint_id, from_pot_id, taken_mixture_id, batch_id)
      values (
        {@id}, {@noted_by}, {kind}, {@at}::text::timestamptz, {@pot}, 1, {paint}, {@source},
        {taken}, {@batch})
      """,
    "insert into mixture values ({@id}, {@id}, {@base}, {@base_grams})",
    "insert into mixture_part values ({@id}, 1, decode('01', 'hex'))",
    """
      insert into pot_state
      select id, pot_id, at, {@base_grams + 1}::bigint, id from entry where id = {@id}
      union all
      select id, from_pot_id, at, 9, 1 from entry where id = {@id} and kind = 'scoop'
      """,
  ]
}

// Adds batch 1 too, if it's given a size.
fn rule_broken_by_batch(size: Int?, additions: [AdditionRows]) -> Text? {
  var statements = List<sql.Statement>()
  if size is some(count) { statements.push("insert into batch values (1, {count})") }
  for rows in additions { statements.append(rows.statements()) }
  rule_broken_by(statements)
}

// Pot 1 holds 10 g of mixture 1, and pots 2 and 3 are empty.
fn set_up_for_batch() {
  _ = (pot_of("red", [(new_paint("red"), "10")]), new_pot("cup"), new_pot("tin"))
  _ = studio.new_assistant("ann")
}

fn second_addition() -> AdditionRows { AdditionRows { id: 200, base: 100, base_grams: 1 } }

test "only a batch may add to a pot twice in one transaction" {
  with_server(() => {
    set_up_for_batch()
    (first, second) = (AdditionRows { id: 100, source: 1 }, second_addition())
    (plain_first, plain_second) =
      (AdditionRows { ..first, batch: none }, AdditionRows { ..second, batch: none })
    expect rule_broken_by_batch(none, [plain_first, plain_second]) == "state_or_batch_is_added_last"
    expect rule_broken_by_batch(1, [first, plain_second]) == "state_or_batch_is_added_last"

    expect rule_broken_by_batch(2, [first, second]) is none
    expect contents(1) == "9.000 g: 1 red" and contents(2) == "2.000 g: 1 red"
  })
}

test "a batch has all of its entries, and they fill one empty pot at one time" {
  with_server(() => {
    set_up_for_batch()
    (first, second) = (AdditionRows { id: 100 }, second_addition())
    for other in [
      AdditionRows { ..second, at: "2027-04-02 00:00Z" },
      AdditionRows { ..second, noted_by: 2 },
      AdditionRows { id: 200, pot: 3 },
    ] {
      expect rule_broken_by_batch(2, [first, other]) == "batch_is_whole"
    }

    expect rule_broken_by_batch(3, [first, second]) == "batch_is_whole"
    expect rule_broken_by_batch(0, []) == "batch_is_whole"

    into_filled = AdditionRows { id: 100, pot: 1, base: 1, base_grams: 10 }
    late_scoop = AdditionRows { ..second, source: 1 }
    expect rule_broken_by_batch(1, [into_filled]) == "batch_fills_an_empty_pot"
    expect rule_broken_by_batch(2, [first, late_scoop]) == "batch_fills_an_empty_pot"
    expect rule_broken_by([
      "insert into batch values (1, 1)",
      """
        insert into entry (noted_by, kind, at, pot_id, grams, batch_id)
        values (1, 'weighing', now(), 1, 0, 1)
        """,
    ]) == "batch_only_adds"
  })
}

test "a batch can't be slipped in before a later entry of either of its pots" {
  with_server(() => {
    set_up_for_batch()
    scenarios.move_clock(48h)
    _ = (added(weigh(1, "10")), added(weigh(3, "0")))
    at = "2027-03-02 00:00Z"
    expect rule_broken_by_batch(1, [AdditionRows { id: 100, source: 1, at }])
      == "state_or_batch_is_added_last"
    expect rule_broken_by_batch(1, [AdditionRows { id: 100, pot: 3, at }])
      == "state_or_batch_is_added_last"
  })
}

test "a saved batch can't gain or lose an entry" {
  with_server(() => {
    set_up_for_batch()
    expect rule_broken_by_batch(2, [AdditionRows { id: 100 }, second_addition()]) is none

    expect rule_broken_by_batch(none, [AdditionRows { id: 300, base: 200, base_grams: 2 }])
      == "batch_is_whole"
    expect rule_broken_by_batch(none, [AdditionRows { id: 150, base: 100, base_grams: 1 }])
      == "batch_is_whole"
    expect rule_broken_by_deleting(200) == "batch_is_whole"
    expect rule_broken_by(["update batch set size = size"]) == "batch_is_final"
    expect rule_broken_by([
      "with gone as (delete from batch returning id) insert into batch select id, 2 from gone",
    ]) == "entry_batch_id_fkey"

    // Nor can one be swapped for another, which would keep its size.
    swap: List<sql.Statement> = [
      "delete from pot_state where entry_id = 200",
      "delete from mixture_part where mixture_id = 200",
      "delete from mixture where id = 200",
      "delete from entry where id = 200",
    ]

    expect rule_broken_by(swap + AdditionRows { ..second_addition(), id: 150 }.statements())
      == "entries_go_with_their_batch"
    expect contents(2) == "2.000 g: 1 red"
  })
}

// Pot 1 holds 6 g of mixture 2, after entry 4, a coat of 4 g. Entry 5 is a coat with no weight, and
// entry 6 scooped all of pot 2, as mixture 3, into pot 3.
fn set_up_for_return() {
  set_up_two_pots()
  _ = (added(coat(1, 1, "4")), added(coat(1, 1)), added(scoop(from: 2, to: new_pot("third"), "5")))
}

// The rows of a return of 3 g from that coat. The defaults are right. With `base_grams`, it makes a
// mixture that has the same id as its entry.
data ReturnRows {
  id: Int = 100,
  coat: Int? = 4,
  pot: Int = 1,
  grams: Int = 3,
  taken: Int = 2,
  passage: Int? = none,
  base_grams: Int? = none,
  pot_grams: Int = 9,
  pot_mixture: Int = 2,
  at: Text = "2027-04-01 00:00Z",
}

fn rule_broken_by_return(rows: ReturnRows) -> Text? {
  rule_broken_by([
    """
      insert into entry (id, noted_by, kind, at, pot_id, grams, coat_id, taken_mixture_id, passage_id)
      values (
        {rows.id}, 1, 'return', {rows.at}::text::timestamptz, {rows.pot}, {rows.grams}, {rows.coat},
        {rows.taken}, {rows.passage})
      """,
    """
      insert into mixture select {rows.id}, {rows.id}, 2, {rows.base_grams}::bigint
      where {rows.base_grams is not none}
      """,
    """
      insert into pot_state select id, pot_id, at, {rows.pot_grams}::bigint, {rows.pot_mixture}
      from entry where id = {rows.id}
      """,
  ])
}

test "a return has to be of a weighed coat's own paint, into its pot and after it" {
  with_server(() => {
    set_up_for_return()
    for rows in [
      ReturnRows { coat: 5 },
      ReturnRows { coat: 6, pot: 3, taken: 3, pot_grams: 8, pot_mixture: 4 },
      ReturnRows { pot: 2, pot_grams: 3 },
      ReturnRows { taken: 1 },
      ReturnRows { at: "2027-01-01 00:00Z" },
    ] {
      expect rule_broken_by_return(rows) == "return_fits_its_coat"
    }

    // With a passage, it would be taken for that passage's last coat.
    expect rule_broken_by_return(ReturnRows { passage: 1 }) == "entry_fits_its_kind"
    expect rule_broken_by_return(ReturnRows { coat: none }) == "entry_fits_its_kind"
    expect rule_broken_by_return(ReturnRows {}) is none
  })
}

test "a coat's returns can't add up to more than its weight, or outlast it" {
  with_server(() => {
    set_up_for_return()
    expect rule_broken_by_return(ReturnRows { grams: 5, pot_grams: 11 }) == "return_fits_its_coat"
    expect rule_broken_by_return(ReturnRows {}) is none
    expect rule_broken_by_return(ReturnRows { id: 200, grams: 2, pot_grams: 11 })
      == "return_fits_its_coat"
    expect rule_broken_by_return(ReturnRows { id: 200, grams: 1, pot_grams: 10 }) is none
    expect rule_broken_by_deleting(4) == "entry_coat_id_fkey"
    expect contents(1) == "10.000 g: 1/2 red, 1/2 white"
  })
}

test "a return has to add its weight, and leave its pot's mixture or a new one" {
  with_server(() => {
    set_up_for_return()
    for pot_grams in [3, 6, 10] {
      expect rule_broken_by_return(ReturnRows { pot_grams }) == "state_follows_from_any_entry"
    }

    for rows in [ReturnRows { pot_mixture: 1 }, ReturnRows { base_grams: 5, pot_mixture: 100 }] {
      expect rule_broken_by_return(rows) == "return_leaves_a_color"
    }

    expect rule_broken_by_return(ReturnRows { base_grams: 6, pot_mixture: 100 }) is none
  })
}

test "a return into an empty pot has to leave the coat's mixture" {
  with_server(() => {
    set_up_for_return()
    _ = added(weigh(1, "0"))
    expect rule_broken_by_return(ReturnRows { pot_grams: 3, pot_mixture: 1 })
      == "return_leaves_a_color"
    expect rule_broken_by_return(ReturnRows { pot_grams: 3 }) is none
  })
}

test "a return into another mixture can't leave that one, or the coat's" {
  with_server(() => {
    set_up_for_return()
    held = scoop(from: 3, to: 1, "1").int_at("pot_mixture_id")
    for pot_mixture in [held, 2] {
      expect rule_broken_by_return(ReturnRows { pot_grams: 10, pot_mixture })
        == "return_leaves_a_color"
    }
  })
}
