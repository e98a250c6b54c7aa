// Notes which pot was used on a passage.
import json { Json }
import server/db { Tx }
import server/http { Created, SignedIn }
import server/verbs { Verbs }
import ./canvases
import ./grams { Portion }
import ./ids { PassageId, PotId }
import ./journal { Action, Noted }
import ./pots
import ./retries { Retry }
import ./timing

pub fn add_routes(edit router: http.Router<Text>) {
  router.change("POST /passages/:id/coats", add_coat)
}

data NewCoat is Json { pot_id: PotId, grams: Portion? = none, at: Moment? = none }

fn add_coat(
  caller: SignedIn<Text>,
  edit tx: Tx,
  id: PassageId,
  new: NewCoat,
  retry: Retry,
) -> Created<Noted> {
  claim before journal.note(_, _, action) {
    journal.is_as_asked(action, :coat, new.pot_id, new.grams, new.at) and action.passage_id == id
  }

  claim before journal.note(_, _, action) { new.at is not none or covers_its_passage(action) }

  claim if succeeds { journal.note.calls.size == 1 }

  retries.count_once(edit tx, caller, retry, "/passages/{id}/coats", new)
  locked = pots.lock(edit tx, [new.pot_id])
  canvases.lock_passage(edit tx, id)
  is_weighed = new.grams is not none
  at = timing.coat_time(edit tx, id, new.pot_id, is_weighed, new.at, locked.now)
  pot = locked.find(edit tx, new.pot_id, at)
  taken_mixture_id = pot.mixture_id else fail journal.not_enough_paint()

  action = Action {
    kind: :coat,
    at,
    pot_id: pot.id,
    grams: new.grams,
    passage_id: id,
    taken_mixture_id,
  }

  entry = journal.note(edit tx, caller, action)
  Created(journal.take_out(edit tx, entry, pot, new.grams else 0))
}

spec fn covers_its_passage(coat: Action) -> Bool {
  any canvases.last_coat_time(_, id) returned last {
    coat.passage_id == id and (if last is some(earlier) { coat.at >= earlier })
  }
}
