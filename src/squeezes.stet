// Notes tube paint that was added to a pot.
import json { Json }
import server/db { Tx }
import server/http { Created, SignedIn }
import server/verbs { Verbs }
import ./grams { Portion }
import ./ids { BatchId, PaintId, PotId }
import ./journal { Action, Noted }
import ./mixture { Mixture }
import ./paints
import ./pots { Pot }
import ./retries { Retry }
import ./timing

pub fn add_routes(edit router: http.Router<Text>) {
  router.change("POST /pots/:id/squeezes", add_squeeze)
}

data NewSqueeze is Json { paint_id: PaintId, grams: Portion, at: Moment? = none }

fn add_squeeze(
  caller: SignedIn<Text>,
  edit tx: Tx,
  id: PotId,
  new: NewSqueeze,
  retry: Retry,
) -> Created<Noted> {
  claim before journal.note(_, _, action) {
    journal.is_as_asked(action, :squeeze, id, new.grams, new.at) and action.paint_id == new.paint_id
  }

  claim if succeeds { journal.note.calls.size == 1 }

  retries.count_once(edit tx, caller, retry, "/pots/{id}/squeezes", new)
  locked = pots.lock(edit tx, [id])
  pot = locked.find(edit tx, id)
  paints.check_exists(edit tx, new.paint_id)
  at = timing.next_time(edit tx, [id], new.at, locked.now)
  Created(note_squeeze(edit tx, caller, pot, new.paint_id, new.grams, at))
}

pub fn note_squeeze(
  edit tx: Tx,
  caller: SignedIn<Text>,
  pot: Pot,
  paint_id: PaintId,
  grams: Portion,
  at: Moment,
  batch_id: BatchId? = none,
) -> Noted {
  action = Action { kind: :squeeze, at, pot_id: pot.id, grams, paint_id, batch_id }
  entry = journal.note(edit tx, caller, action)
  journal.top_up(edit tx, entry, pot, Mixture.from_tube(paint_id), grams)
}
