// Notes a batch that was mixed in an empty pot, as ordinary entries in one transaction.
import error
import format
import json { Json }
import server/db { Tx }
import server/http { Created, SignedIn }
import server/row
import server/verbs { Verbs }
import ./colors { max_paints }
import ./grams { Portion }
import ./ids { BatchId, EntryId, MixtureId, PaintId, PotId }
import ./journal { Action, Noted }
import ./paints
import ./pots { Pot }
import ./retries { Retry }
import ./scoops
import ./squeezes
import ./timing

pub fn add_routes(edit router: http.Router<Text>) {
  // A plan may be sent as it came, with 100 long names in which every character is escaped.
  router.with(http.Options { max_body: 256 << 10, accepts_null_as_empty: true }, group => {
    group.change("POST /pots/:id/batches", note_batch)
  })
}

// Its parts are in the forms that a plan has, and their names are ignored.
data NewBatch is Json {
  scoop: BatchScoop? = none,
  add: List<BatchSqueeze> = [],
  at: Moment? = none,
}

data BatchScoop { pot_id: PotId, pot: Text? = none, mixture_id: MixtureId, grams: Portion }
data BatchSqueeze { paint_id: PaintId, paint: Text? = none, grams: Portion }

fn NewBatch.size(self) -> Int {
  @add.size + if @scoop is none { 0 } else { 1 }
}

fn NewBatch.check(self, pot_id: PotId) {
  error.check(@size() > 0, "A batch needs a scoop or something to add.")
  error.check(@add.size <= max_paints, "A batch may list up to {max_paints} paints.")
  listed = Set.of(@add.map(squeeze => squeeze.paint_id))
  error.check(listed.size == @add.size, "A batch may list a paint only once.")
  if @scoop is some(scoop) { scoops.check_pots_differ(scoop.pot_id, pot_id) }
}

fn NewBatch.without_names(self) -> NewBatch {
  NewBatch {
    scoop: @scoop.map(scoop => BatchScoop { ..scoop, pot: none }),
    add: @add.map(squeeze => BatchSqueeze { ..squeeze, paint: none }),
    at: @at,
  }
}

data NotedBatch is Json { last: format.Flat<Noted>, entry_ids: List<EntryId> }

// Whether an action is the batch's entry at this position. Its scoop comes first.
spec fn is_entry(action: Action, position: Int, batch: NewBatch, pot_id: PotId) -> Bool {
  if position == 0 and batch.scoop is some(scoop) {
    return journal.is_as_asked(action, :scoop, pot_id, scoop.grams, batch.at)
      and action.from_pot_id == scoop.pot_id
      and action.taken_mixture_id == scoop.mixture_id
  }

  squeeze =
    batch.add.get(if batch.scoop is none { position } else { position - 1 }) else return false
  journal.is_as_asked(action, :squeeze, pot_id, squeeze.grams, batch.at)
    and action.paint_id == squeeze.paint_id
}

fn note_batch(
  caller: SignedIn<Text>,
  edit tx: Tx,
  id: PotId,
  new: NewBatch,
  retry: Retry,
) -> Created<NotedBatch> {
  claim before journal.note(_, _, action) { is_entry(action, journal.note.calls.size, new, id) }
  claim if succeeds { journal.note.calls.size == new.size() }

  // They all have one time, and belong to one new batch, in a pot that was found empty.
  claim before journal.note(_, _, action) {
    last timing.next_time returned time and action.at == time
  }

  claim before journal.note(_, _, action) {
    last add_batch returned added and action.batch_id == added
  }

  claim timing.next_time.calls.size <= 1 and add_batch.calls.size <= 1
  claim before add_batch(_, _) {
    any pots.Locked.find(_, _, _, time) returned found {
      found.id == id and time is none and found.mixture_id is none
    }
  }

  new.check(id)
  retries.count_once(edit tx, caller, retry, "/pots/{id}/batches", new.without_names())
  pot_ids: List<PotId> = if new.scoop is some(scoop) { [id, scoop.pot_id] } else { [id] }
  locked = pots.lock(edit tx, pot_ids)
  pot = locked.find(edit tx, id)
  if pot.mixture_id is not none {
    fail error.conflict("A batch needs an empty pot.", code: "pot_not_empty")
  }

  scooped = new.scoop.map(scoop => (find_source(edit tx, locked, scoop), scoop.grams))
  at = timing.next_time(edit tx, pot_ids, new.at, locked.now)
  batch_id = add_batch(edit tx, new.size())

  var entries = List<Noted>()
  if scooped is some((source, grams)) {
    entries.push(scoops.note_scoop(edit tx, caller, pot, source, grams, at, batch_id))
  }

  for done, squeeze in new.add {
    invariant journal.note.calls.size == done + if new.scoop is none { 0 } else { 1 }

    paints.check_exists(edit tx, squeeze.paint_id)
    so_far = locked.find(edit tx, id)
    entries.push(
      squeezes.note_squeeze(edit tx, caller, so_far, squeeze.paint_id, squeeze.grams, at, batch_id)
    )
  }

  last = entries.last() else panic("an empty batch has been refused")
  Created(NotedBatch { last: format.Flat(last), entry_ids: entries.map(entry => entry.id) })
}

fn find_source(edit tx: Tx, locked: pots.Locked, scoop: BatchScoop) -> Pot {
  source = locked.find(edit tx, scoop.pot_id)
  if source.mixture_id != scoop.mixture_id {
    fail error.conflict("The pot to scoop from no longer has that mixture.", code: "pot_changed")
  }

  source
}

fn add_batch(edit tx: Tx, size: Int) -> BatchId {
  row.required(tx.execute_one<BatchId>("insert into batch (size) values ({size}) returning id"))
}
