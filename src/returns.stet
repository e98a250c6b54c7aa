// Notes paint that was taken for a coat and not used, as it's put back into the coat's pot.
import error
import json { Json }
import server/db { Tx }
import server/http { Created, SignedIn }
import server/row
import server/verbs { Verbs }
import ./colors
import ./grams { Grams, Held, Portion }
import ./ids { EntryId, MixtureId }
import ./journal { Action, Noted }
import ./pots { Pot }
import ./retries { Retry }
import ./timing

pub fn add_routes(edit router: http.Router<Text>) {
  router.change("POST /entries/:id/returns", add_return)
}

data NewReturn is Json { grams: Portion, at: Moment? = none }

fn add_return(
  caller: SignedIn<Text>,
  edit tx: Tx,
  id: EntryId,
  new: NewReturn,
  retry: Retry,
) -> Created<Noted> {
  claim before journal.note(_, _, action) {
    journal.is_as_asked(action, :return, action.pot_id, new.grams, new.at) and action.coat_id == id
  }

  claim if succeeds { journal.note.calls.size == 1 }

  // The coat's other returns are read once nobody else can change them.
  claim before returned_from(_, _) { journal.lock_entry(_, id) returned _ }

  retries.count_once(edit tx, caller, retry, "/entries/{id}/returns", new)
  (locked, entry) = journal.lock_entry(edit tx, id)
  coat = entry.action.value
  check_may_return(coat, returned_from(edit tx, id), new.grams)
  taken_mixture_id = coat.taken_mixture_id else panic("a coat names its mixture")
  pot = locked.find(edit tx, coat.pot_id)
  at = timing.next_time(edit tx, [pot.id], new.at, locked.now)
  Created(note_return(edit tx, caller, pot, id, taken_mixture_id, new.grams, at))
}

// Puts back some of a coat's paint. A pot that has the coat's very mixture keeps it, so that a
// batch's plan still names it, and an empty pot gets it. Any other has the paint stirred in, even
// if its shares are the same, since its ancestry isn't.
fn note_return(
  edit tx: Tx,
  caller: SignedIn<Text>,
  pot: Pot,
  coat_id: EntryId,
  taken_mixture_id: MixtureId,
  grams: Portion,
  at: Moment,
) -> Noted {
  action = Action { kind: :return, at, pot_id: pot.id, grams, coat_id, taken_mixture_id }
  entry = journal.note(edit tx, caller, action)

  if pot.mixture_id is some(held) and held != taken_mixture_id {
    taken = colors.load(edit tx, taken_mixture_id)
    return journal.top_up(edit tx, entry, pot, taken, grams)
  }

  journal.put_back(edit tx, entry, pot, taken_mixture_id, grams)
}

// Whether a return is of a coat's own color, into its pot, and fits in what's left of its weight.
// That has to have been read again after each entry that the transaction has noted.
pub spec fn is_covered(action: Action) -> Bool {
  fits_as_read(action) and after journal.note(_, _, _) returned _ { fits_as_read(action) }
}

spec fn fits_as_read(action: Action) -> Bool {
  any journal.lock_entry(_, id) returned found {
    coat = found.1.action.value
    action.coat_id == id
      and action.pot_id == coat.pot_id
      and action.taken_mixture_id == coat.taken_mixture_id
      and any returned_from(_, coat_id) returned so_far {
        coat_id == id and action.grams is some(grams) and has_left(coat, so_far, grams)
      }
  }
}

spec fn has_left(coat: Action, so_far: Held, grams: Grams) -> Bool {
  coat.kind == :coat and coat.grams is some(taken) and so_far.units + grams.units <= taken.units
}

fn check_may_return(entry: Action, returned: Held, grams: Portion) {
  claim succeeds == has_left(entry, returned, grams)

  if entry.kind != :coat {
    fail error.conflict("That entry isn't a coat.", code: "not_a_coat")
  }

  taken = entry.grams else fail error.conflict("That coat has no weight.", code: "not_weighed")
  if returned + grams > taken {
    fail error.conflict("That's more than is left of the coat's paint.", code: "not_enough_paint")
  }
}

// How much has come back from a coat so far.
fn returned_from(edit tx: Tx, coat_id: EntryId) -> Held {
  row.required(tx.one<Held>("select coalesce(sum(grams), 0) from entry where coat_id = {coat_id}"))
}
