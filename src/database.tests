// Sends the database what a faulty route, or another program, might.
import sql
import server/scenarios
import server/test_db
import ./studio { added, contents, new_paint, new_pot, pot_of, scoop, squeeze, with_server }

with scenarios

// Runs the statements in one transaction, and returns the rule that refuses them, if any does.
fn rule_broken_by(statements: [sql.Statement]) -> Text? {
  with db.Pool = db.new_pool(), db.Db = test_db.of_scene() {
    db.transaction(tx => {
      for statement in statements { tx.execute(statement) }
    }) catch e {
      :constraint(rule) = e.cause else fail e
      return rule
    }
  }

  none
}

test "a paint can't be added to a saved mixture" {
  with_server(() => {
    (red, white) = (new_paint("red"), new_paint("white"))
    (source, target) = (pot_of("source", [(red, "10")]), new_pot("target"))
    _ = added(scoop(from: source, to: target, "10"))
    _ = added(squeeze(source, white, "1"))

    // No pot holds the first any longer, and one still holds the second.
    expect rule_broken_by(["insert into mixture_part values (1, 2, 'a')"]) == "mixture_is_closed"
    expect rule_broken_by(["insert into mixture_part values (2, 2, 'a')"]) == "mixture_is_closed"
    expect contents(target) == "10.000 g: 1 red"
  })
}
