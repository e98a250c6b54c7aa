// Saves entries, and reads one back. Each kind of entry has a module of its own, which calls `note`
// and then says what became of its pots. That saves a new state for each of them, and a new color
// is a new mixture, so nothing that an earlier entry refers to is ever changed.
part proofs/journal

import error
import format
import json { Json }
import sql { Row }
import server/db { Tx }
import server/http { SignedIn }
import server/row
import ./access
import ./colors
import ./grams { Grams, Held, Portion }
import ./ids { BatchId, EntryId, MixtureId, PaintId, PassageId, PotId }
import ./mixture { Mixture }
import ./pots { Locked, Pot }

pub type Kind = squeeze | scoop | weighing | coat | return
pub Kind is Json
pub Kind is Row

// What was done to `pot_id`. A weighing's `grams` is what was left, and any other's is what moved.
pub data Action {
  kind: Kind,
  at: Moment,
  pot_id: PotId,
  grams: Grams?,
  paint_id: PaintId? = none,
  from_pot_id: PotId? = none,
  passage_id: PassageId? = none,
  coat_id: EntryId? = none,
  taken_mixture_id: MixtureId? = none,
  batch_id: BatchId? = none,
}

pub Action is Json
pub Action is Row

// An action that has been saved.
pub data Entry is Json, Row { id: EntryId, noted_by: Int, action: format.Flat<Action> }

// The reply to a new entry, with what it left in the pot.
pub data Noted { id: EntryId, at: Moment, pot_grams: Held, pot_mixture_id: MixtureId? }
pub Noted is Json { writes_null = true }

// An entry that has just been noted, whose pots' states are still to be saved.
pub type Stamp { id: EntryId, at: Moment }
Stamp is Row

pub fn note(edit tx: Tx, caller: SignedIn<Text>, action: Action) -> Stamp {
  row.required(tx.execute_one<Stamp>("""
    insert into entry (
      noted_by, kind, at, pot_id, grams, paint_id, from_pot_id, passage_id, coat_id,
      taken_mixture_id, batch_id)
    values (
      {access.account_id(caller)}, {action.kind}, {action.at}, {action.pot_id}, {action.grams},
      {action.paint_id}, {action.from_pot_id}, {action.passage_id}, {action.coat_id},
      {action.taken_mixture_id}, {action.batch_id})
    returning id, at
    """))
}

// Stirs paint into a pot, which makes a new mixture.
pub fn top_up(edit tx: Tx, entry: Stamp, pot: Pot, added: Mixture, grams: Portion) -> Noted {
  total = weight_with(pot, grams)
  made = if pot.mixture_id is some(base_id) {
    mixture.blend(colors.load(edit tx, base_id), pot.grams.units, added, grams.units)
  } else {
    added
  }

  mixture_id = colors.save(edit tx, made, entry.id, pot.mixture_id, pot.grams)
  save_state(edit tx, entry, pot.id, total, mixture_id)
}

// Adds a saved mixture to a pot that holds no other, which makes no new one.
pub fn put_back(
  edit tx: Tx,
  entry: Stamp,
  pot: Pot,
  mixture_id: MixtureId,
  grams: Portion,
) -> Noted {
  save_state(edit tx, entry, pot.id, weight_with(pot, grams), mixture_id)
}

fn weight_with(pot: Pot, added: Portion) -> Held {
  Held.of(pot.grams + added)
    else fail error.conflict("A pot may hold up to 100 kg.", code: "pot_full")
}

pub fn take_out(edit tx: Tx, entry: Stamp, pot: Pot, grams: Held) -> Noted {
  left = Held.of(pot.grams - grams) else fail not_enough_paint()
  save_state(edit tx, entry, pot.id, left, if left == 0 { none } else { pot.mixture_id })
}

pub fn not_enough_paint() -> error.Error {
  error.conflict("There isn't enough paint in the pot.", code: "not_enough_paint")
}

fn save_state(
  edit tx: Tx,
  entry: Stamp,
  pot_id: PotId,
  grams: Held,
  mixture_id: MixtureId?,
) -> Noted {
  tx.execute("""
    insert into pot_state (pot_id, entry_id, at, grams, mixture_id)
    values ({pot_id}, {entry.id}, {entry.at}, {grams}, {mixture_id})
    """)
  Noted { id: entry.id, at: entry.at, pot_grams: grams, pot_mixture_id: mixture_id }
}

// Locks an entry's pots, and its batch's, and returns the entry as it then is.
pub fn lock_entry(edit tx: Tx, id: EntryId) -> (Locked, Entry) {
  // It may be undone during the wait, so it's read afterward.
  claim before find_entry(_, _) {
    any pots_of(_, entry_id) returned pot_ids {
      entry_id == id and pots.lock(_, pot_ids) returned _
    }
  }

  claim if succeeds {
    any find_entry(_, asked) returned entry { asked == id and entry == result.1 }
  }

  pot_ids = pots_of(edit tx, id)
  if pot_ids.is_empty() { fail no_such_entry() }
  locked = pots.lock(edit tx, pot_ids)
  (locked, find_entry(edit tx, id))
}

fn pots_of(edit tx: Tx, id: EntryId) -> List<PotId> {
  tx.all<PotId>("""
    select distinct pot_id from pot_state
    where entry_id in (
      select {id}::bigint
      union all
      select other.id from entry own join entry other using (batch_id) where own.id = {id})
    """)
}

fn find_entry(edit tx: Tx, id: EntryId) -> Entry {
  tx.one<Entry>("select * from entry where id = {id}") else fail no_such_entry()
}

fn no_such_entry() -> error.Error { error.not_found("There's no such entry.") }
