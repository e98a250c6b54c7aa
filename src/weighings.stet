// Notes how much paint is left in a pot.
import error
import json { Json }
import server/db { Tx }
import server/http { Created, SignedIn }
import server/verbs { Verbs }
import ./grams { Held }
import ./ids { PotId }
import ./journal { Action, Noted }
import ./pots
import ./retries { Retry }
import ./timing

pub fn add_routes(edit router: http.Router<Text>) {
  router.change("POST /pots/:id/weighings", add_weighing)
}

data NewWeighing is Json { grams: Held, at: Moment? = none }

// Paint is lost to brushes and rags, which doesn't change its color. Zero empties the pot.
fn add_weighing(
  caller: SignedIn<Text>,
  edit tx: Tx,
  id: PotId,
  new: NewWeighing,
  retry: Retry,
) -> Created<Noted> {
  claim before journal.note(_, _, action) {
    journal.is_as_asked(action, :weighing, id, new.grams, new.at)
  }

  claim if succeeds { journal.note.calls.size == 1 }

  retries.count_once(edit tx, caller, retry, "/pots/{id}/weighings", new)
  locked = pots.lock(edit tx, [id])
  pot = locked.find(edit tx, id)
  lost = Held.of(pot.grams - new.grams) else fail error.conflict(
    "The pot can't have gained paint. Note what was added.",
    code: "unexplained_gain",
  )
  at = timing.next_time(edit tx, [id], new.at, locked.now)

  action = Action { kind: :weighing, at, pot_id: id, grams: new.grams }
  entry = journal.note(edit tx, caller, action)
  Created(journal.take_out(edit tx, entry, pot, lost))
}
