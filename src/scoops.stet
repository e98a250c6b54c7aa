// Notes paint that was moved from one pot into another.
import error
import json { Json }
import server/db { Tx }
import server/http { Created, SignedIn }
import server/verbs { Verbs }
import ./colors
import ./grams { Portion }
import ./ids { BatchId, PotId }
import ./journal { Action, Noted }
import ./pots { Pot }
import ./retries { Retry }
import ./timing

pub fn add_routes(edit router: http.Router<Text>) {
  router.change("POST /pots/:id/scoops", add_scoop)
}

data NewScoop is Json { from_pot_id: PotId, grams: Portion, at: Moment? = none }

fn add_scoop(
  caller: SignedIn<Text>,
  edit tx: Tx,
  id: PotId,
  new: NewScoop,
  retry: Retry,
) -> Created<Noted> {
  claim before journal.note(_, _, action) {
    journal.is_as_asked(action, :scoop, id, new.grams, new.at)
      and action.from_pot_id == new.from_pot_id
  }

  claim if succeeds { journal.note.calls.size == 1 }

  retries.count_once(edit tx, caller, retry, "/pots/{id}/scoops", new)
  check_pots_differ(new.from_pot_id, id)
  locked = pots.lock(edit tx, [id, new.from_pot_id])
  pot = locked.find(edit tx, id)
  source = locked.find(edit tx, new.from_pot_id)
  if source.mixture_id is none { fail journal.not_enough_paint() }
  at = timing.next_time(edit tx, [id, source.id], new.at, locked.now)
  Created(note_scoop(edit tx, caller, pot, source, new.grams, at))
}

pub fn check_pots_differ(source: PotId, target: PotId) {
  error.check(source != target, "A pot can't be scooped into itself.", code: "same_pot")
}

pub fn note_scoop(
  edit tx: Tx,
  caller: SignedIn<Text>,
  pot: Pot,
  source: Pot,
  grams: Portion,
  at: Moment,
  batch_id: BatchId? = none,
) -> Noted {
  taken_mixture_id = source.mixture_id else panic("an empty source has been refused")
  action = Action {
    kind: :scoop,
    at,
    pot_id: pot.id,
    grams,
    from_pot_id: source.id,
    taken_mixture_id,
    batch_id,
  }

  entry = journal.note(edit tx, caller, action)
  _ = journal.take_out(edit tx, entry, source, grams)
  taken = colors.load(edit tx, taken_mixture_id)
  journal.top_up(edit tx, entry, pot, taken, grams)
}
