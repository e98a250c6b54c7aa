// Takes back an entry that was a mistake. Otherwise one mistyped weight would spoil the shares of
// everything that came from that pot. A batch's entries are all taken back together.
import error
import server/db { Tx }
import server/http { MaybeStaff }
import server/verbs { Verbs }
import ./access
import ./ids { EntryId }
import ./journal

pub fn add_routes(edit router: http.Router<Text>) { router.change("DELETE /entries/:id", undo) }

fn undo(user: MaybeStaff<Text>, edit tx: Tx, id: EntryId) {
  (_, entry) = journal.lock_entry(edit tx, id)
  action = entry.action.value
  if not access.may_undo(user, entry.noted_by) {
    fail error.forbidden("Only the painter can undo someone else's entry.")
  }

  ids: List<EntryId> = if action.batch_id is some(batch_id) {
    tx.all<EntryId>("select id from entry where batch_id = {batch_id}")
  } else {
    [id]
  }

  // Only a coat can lack a weight, and then it left its pot as it was.
  if action.grams is not none and has_later_entry(edit tx, ids) {
    fail error.conflict("Undo the pot's later entries first.", code: "out_of_order")
  }

  tx.execute("delete from pot_state where entry_id in ({ids})")
  tx.execute("""
    delete from mixture_part where mixture_id in (select id from mixture where entry_id in ({ids}))
    """)
  tx.execute("delete from mixture where entry_id in ({ids})")
  tx.execute("delete from entry where id in ({ids})")
  if action.batch_id is some(batch_id) { tx.execute("delete from batch where id = {batch_id}") }
}

// Whether any of these entries' pots has a later one that isn't among them.
fn has_later_entry(edit tx: Tx, ids: [EntryId]) -> Bool {
  tx.one<EntryId>("""
    select later.entry_id from pot_state state join pot_state later using (pot_id)
    where state.entry_id in ({ids}) and later.entry_id not in ({ids})
      and (later.at, later.entry_id) > (state.at, state.entry_id)
    limit 1
    """)
    is not none
}
