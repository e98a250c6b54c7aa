// Records what's done to pots. Each entry saves a new state for every pot that it touches, and a
// new color is a new mixture, so nothing that an earlier entry refers to is ever changed.
part proofs/journal

import error
import format
import json { Json }
import sql { Row }
import server/db { Tx }
import server/http { Created, SignedIn }
import server/row
import server/verbs { Verbs }
import ./access
import ./canvases
import ./colors
import ./grams { Grams, Held, Portion }
import ./ids { BatchId, EntryId, MixtureId, PaintId, PassageId, PotId }
import ./mixture { Mixture }
import ./paints
import ./pots { Locked, Pot }
import ./retries { Retry }
import ./timing

pub fn add_routes(edit router: http.Router<Text>) {
  router.change("POST /pots/:id/squeezes", squeeze)
  router.change("POST /pots/:id/scoops", scoop)
  router.change("POST /pots/:id/weighings", weigh)
  router.change("POST /passages/:id/coats", paint_coat)
}

pub type Kind = squeeze | scoop | weighing | coat | return
pub Kind is Json
pub Kind is Row

// What was done to `pot_id`. A weighing's `grams` is what was left, and any other's is what moved.
pub data Action {
  kind: Kind,
  at: Moment,
  pot_id: PotId,
  grams: Grams?,
  paint_id: PaintId? = none,
  from_pot_id: PotId? = none,
  passage_id: PassageId? = none,
  coat_id: EntryId? = none,
  taken_mixture_id: MixtureId? = none,
  batch_id: BatchId? = none,
}

pub Action is Json
pub Action is Row

// An action that has been saved.
pub data Entry is Json, Row { id: EntryId, noted_by: Int, action: format.Flat<Action> }

// The reply to a new entry, with what it left in the pot.
pub data Noted { id: EntryId, at: Moment, pot_grams: Held, pot_mixture_id: MixtureId? }
pub Noted is Json { writes_null = true }

data Squeeze is Json { paint_id: PaintId, grams: Portion, at: Moment? = none }

fn squeeze(
  caller: SignedIn<Text>,
  edit tx: Tx,
  id: PotId,
  new: Squeeze,
  retry: Retry,
) -> Created<Noted> {
  claim before note(_, _, action) {
    is_as_asked(action, :squeeze, id, new.grams, new.at) and action.paint_id == new.paint_id
  }

  claim if succeeds { note.calls.size == 1 }

  retries.count_once(edit tx, caller, retry, "/pots/{id}/squeezes", new)
  locked = pots.lock(edit tx, [id])
  pot = locked.find(edit tx, id)
  paints.check_exists(edit tx, new.paint_id)
  at = timing.next_time(edit tx, [id], new.at, locked.now)
  Created(note_squeeze(edit tx, caller, pot, new.paint_id, new.grams, at))
}

pub fn note_squeeze(
  edit tx: Tx,
  caller: SignedIn<Text>,
  pot: Pot,
  paint_id: PaintId,
  grams: Portion,
  at: Moment,
  batch_id: BatchId? = none,
) -> Noted {
  action = Action { kind: :squeeze, at, pot_id: pot.id, grams, paint_id, batch_id }
  entry = note(edit tx, caller, action)
  top_up(edit tx, entry, pot, Mixture.from_tube(paint_id), grams)
}

data Scoop is Json { from_pot_id: PotId, grams: Portion, at: Moment? = none }

fn scoop(
  caller: SignedIn<Text>,
  edit tx: Tx,
  id: PotId,
  new: Scoop,
  retry: Retry,
) -> Created<Noted> {
  claim before note(_, _, action) {
    is_as_asked(action, :scoop, id, new.grams, new.at) and action.from_pot_id == new.from_pot_id
  }

  claim if succeeds { note.calls.size == 1 }

  retries.count_once(edit tx, caller, retry, "/pots/{id}/scoops", new)
  check_pots_differ(new.from_pot_id, id)
  locked = pots.lock(edit tx, [id, new.from_pot_id])
  pot = locked.find(edit tx, id)
  source = locked.find(edit tx, new.from_pot_id)
  if source.mixture_id is none { fail not_enough_paint() }
  at = timing.next_time(edit tx, [id, source.id], new.at, locked.now)
  Created(note_scoop(edit tx, caller, pot, source, new.grams, at))
}

pub fn check_pots_differ(source: PotId, target: PotId) {
  error.check(source != target, "A pot can't be scooped into itself.", code: "same_pot")
}

pub fn note_scoop(
  edit tx: Tx,
  caller: SignedIn<Text>,
  pot: Pot,
  source: Pot,
  grams: Portion,
  at: Moment,
  batch_id: BatchId? = none,
) -> Noted {
  taken_mixture_id = source.mixture_id else panic("an empty source has been refused")
  action = Action {
    kind: :scoop,
    at,
    pot_id: pot.id,
    grams,
    from_pot_id: source.id,
    taken_mixture_id,
    batch_id,
  }

  entry = note(edit tx, caller, action)
  _ = take_out(edit tx, entry, source, grams)
  taken = colors.load(edit tx, taken_mixture_id)
  top_up(edit tx, entry, pot, taken, grams)
}

data Weighing is Json { grams: Held, at: Moment? = none }

// Paint is lost to brushes and rags, which doesn't change its color. Zero empties the pot.
fn weigh(
  caller: SignedIn<Text>,
  edit tx: Tx,
  id: PotId,
  new: Weighing,
  retry: Retry,
) -> Created<Noted> {
  claim before note(_, _, action) { is_as_asked(action, :weighing, id, new.grams, new.at) }

  claim if succeeds { note.calls.size == 1 }

  retries.count_once(edit tx, caller, retry, "/pots/{id}/weighings", new)
  locked = pots.lock(edit tx, [id])
  pot = locked.find(edit tx, id)
  lost = Held.of(pot.grams - new.grams) else fail error.conflict(
    "The pot can't have gained paint. Note what was added.",
    code: "unexplained_gain",
  )
  at = timing.next_time(edit tx, [id], new.at, locked.now)

  entry = note(edit tx, caller, Action { kind: :weighing, at, pot_id: id, grams: new.grams })
  Created(take_out(edit tx, entry, pot, lost))
}

data Coat is Json { pot_id: PotId, grams: Portion? = none, at: Moment? = none }

fn paint_coat(
  caller: SignedIn<Text>,
  edit tx: Tx,
  id: PassageId,
  new: Coat,
  retry: Retry,
) -> Created<Noted> {
  claim before note(_, _, action) {
    is_as_asked(action, :coat, new.pot_id, new.grams, new.at) and action.passage_id == id
  }

  claim before note(_, _, action) { new.at is not none or covers_its_passage(action) }

  claim if succeeds { note.calls.size == 1 }

  retries.count_once(edit tx, caller, retry, "/passages/{id}/coats", new)
  locked = pots.lock(edit tx, [new.pot_id])
  canvases.lock_passage(edit tx, id)
  is_weighed = new.grams is not none
  at = timing.coat_time(edit tx, id, new.pot_id, is_weighed, new.at, locked.now)
  pot = locked.find(edit tx, new.pot_id, at)
  taken_mixture_id = pot.mixture_id else fail not_enough_paint()

  action = Action {
    kind: :coat,
    at,
    pot_id: pot.id,
    grams: new.grams,
    passage_id: id,
    taken_mixture_id,
  }

  entry = note(edit tx, caller, action)
  Created(take_out(edit tx, entry, pot, new.grams else 0))
}

// Puts back some of a coat's paint. A pot that has the coat's very mixture keeps it, so that a
// batch's plan still names it, and an empty pot gets it. Any other has the paint stirred in, even
// if its shares are the same, since its ancestry isn't.
pub fn note_return(
  edit tx: Tx,
  caller: SignedIn<Text>,
  pot: Pot,
  coat_id: EntryId,
  taken_mixture_id: MixtureId,
  grams: Portion,
  at: Moment,
) -> Noted {
  action = Action { kind: :return, at, pot_id: pot.id, grams, coat_id, taken_mixture_id }
  entry = note(edit tx, caller, action)

  if pot.mixture_id is some(held) and held != taken_mixture_id {
    taken = colors.load(edit tx, taken_mixture_id)
    return top_up(edit tx, entry, pot, taken, grams)
  }

  save_state(edit tx, entry, pot.id, weight_with(pot, grams), taken_mixture_id)
}

data Stamp is Row { id: EntryId, at: Moment }

fn note(edit tx: Tx, caller: SignedIn<Text>, action: Action) -> Stamp {
  row.required(tx.execute_one<Stamp>("""
    insert into entry (
      noted_by, kind, at, pot_id, grams, paint_id, from_pot_id, passage_id, coat_id,
      taken_mixture_id, batch_id)
    values (
      {access.account_id(caller)}, {action.kind}, {action.at}, {action.pot_id}, {action.grams},
      {action.paint_id}, {action.from_pot_id}, {action.passage_id}, {action.coat_id},
      {action.taken_mixture_id}, {action.batch_id})
    returning id, at
    """))
}

fn top_up(edit tx: Tx, entry: Stamp, pot: Pot, added: Mixture, grams: Portion) -> Noted {
  total = weight_with(pot, grams)
  made = if pot.mixture_id is some(base_id) {
    mixture.blend(colors.load(edit tx, base_id), pot.grams.units, added, grams.units)
  } else {
    added
  }

  mixture_id = colors.save(edit tx, made, entry.id, pot.mixture_id, pot.grams)
  save_state(edit tx, entry, pot.id, total, mixture_id)
}

fn weight_with(pot: Pot, added: Portion) -> Held {
  Held.of(pot.grams + added)
    else fail error.conflict("A pot may hold up to 100 kg.", code: "pot_full")
}

fn take_out(edit tx: Tx, entry: Stamp, pot: Pot, grams: Held) -> Noted {
  left = Held.of(pot.grams - grams) else fail not_enough_paint()
  save_state(edit tx, entry, pot.id, left, if left == 0 { none } else { pot.mixture_id })
}

fn not_enough_paint() -> error.Error {
  error.conflict("There isn't enough paint in the pot.", code: "not_enough_paint")
}

fn save_state(
  edit tx: Tx,
  entry: Stamp,
  pot_id: PotId,
  grams: Held,
  mixture_id: MixtureId?,
) -> Noted {
  tx.execute("""
    insert into pot_state (pot_id, entry_id, at, grams, mixture_id)
    values ({pot_id}, {entry.id}, {entry.at}, {grams}, {mixture_id})
    """)
  Noted { id: entry.id, at: entry.at, pot_grams: grams, pot_mixture_id: mixture_id }
}

// Locks an entry's pots, and its batch's, and returns the entry as it then is.
pub fn lock_entry(edit tx: Tx, id: EntryId) -> (Locked, Entry) {
  // It may be undone during the wait, so it's read afterward.
  claim before find_entry(_, _) {
    any pots_of(_, entry_id) returned pot_ids {
      entry_id == id and pots.lock(_, pot_ids) returned _
    }
  }

  claim if succeeds {
    any find_entry(_, asked) returned entry { asked == id and entry == result.1 }
  }

  pot_ids = pots_of(edit tx, id)
  if pot_ids.is_empty() { fail no_such_entry() }
  locked = pots.lock(edit tx, pot_ids)
  (locked, find_entry(edit tx, id))
}

fn pots_of(edit tx: Tx, id: EntryId) -> List<PotId> {
  tx.all<PotId>("""
    select distinct pot_id from pot_state
    where entry_id in (
      select {id}::bigint
      union all
      select other.id from entry own join entry other using (batch_id) where own.id = {id})
    """)
}

fn find_entry(edit tx: Tx, id: EntryId) -> Entry {
  tx.one<Entry>("select * from entry where id = {id}") else fail no_such_entry()
}

fn no_such_entry() -> error.Error { error.not_found("There's no such entry.") }
