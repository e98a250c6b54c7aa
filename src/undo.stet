// Takes back an entry that was a mistake. Otherwise one mistyped weight would spoil the shares of
// everything that came from that pot.
import error
import sql { Row }
import server/db { Tx }
import server/http { MaybeStaff }
import server/verbs { Verbs }
import ./access
import ./grams { Grams }
import ./ids { EntryId }

pub fn add_routes(edit router: http.Router<Text>) { router.change("DELETE /entries/:id", undo) }

data Entry is Row { noted_by: Int, grams: Grams? }

fn undo(user: MaybeStaff<Text>, edit tx: Tx, id: EntryId) {
  entry = tx.one<Entry>("select noted_by, grams from entry where id = {id}")
    else fail error.not_found("There's no such entry.")
  if not access.may_undo(user, entry.noted_by) {
    fail error.forbidden("Only the painter can undo someone else's entry.")
  }

  // Only a coat can lack a weight, and then it left its pot as it was.
  if entry.grams is not none and has_later_entry(edit tx, id) {
    fail error.conflict("Undo the pot's later entries first.", code: "out_of_order")
  }

  tx.execute("delete from pot_state where entry_id = {id}")
  tx.execute(
    "delete from mixture_part where mixture_id in (select id from mixture where entry_id = {id})"
  )
  tx.execute("delete from mixture where entry_id = {id}")
  tx.execute("delete from entry where id = {id}")
}

// Whether either of the entry's pots has one.
fn has_later_entry(edit tx: Tx, id: EntryId) -> Bool {
  tx.one<EntryId>("""
    select later.entry_id from pot_state state join pot_state later using (pot_id)
    where state.entry_id = {id} and (later.at, later.entry_id) > (state.at, state.entry_id)
    limit 1
    """)
    is not none
}
