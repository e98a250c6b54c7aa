// Dates a new entry. `stated` is the time that its request gave, if it gave one.
import error
import server/db { Tx }
import ./canvases
import ./ids { PassageId, PotId }
import ./pots

// Returns the time of a new entry about these pots.
pub fn next_time(edit tx: Tx, pot_ids: [PotId], stated: Moment?, now: Moment) -> Moment {
  time_in_order(stated, pots.last_entry_time(edit tx, pot_ids), now)
}

// A coat with no time also comes after its passage's others, so that it covers them.
pub fn coat_time(
  edit tx: Tx,
  passage_id: PassageId,
  pot_id: PotId,
  is_weighed: Bool,
  stated: Moment?,
  now: Moment,
) -> Moment {
  time = stated else {
    at_pot = next_time(edit tx, [pot_id], none, now)
    return max(at_pot, canvases.last_coat_time(edit tx, passage_id) else at_pot)
  }

  if is_weighed { return next_time(edit tx, [pot_id], time, now) }

  // It leaves its pot as it was, so it may come before later entries.
  check_has_come(time, now)
  time
}

// An entry may be noted late, but not slipped in before another about the same pot, since that
// would change what the pot held when it was scooped or painted with.
fn time_in_order(stated: Moment?, last: Moment?, now: Moment) -> Moment {
  claim if succeeds and last is some(earlier) { result >= earlier }
  claim if succeeds and stated is some(time) { result == time }
  claim fails
    == (stated is some(time) and (time > now or (last is some(earlier) and time < earlier)))

  // The clock may be behind the last entry, if it was set back or two transactions overlapped.
  time = stated else return max(now, last else now)
  check_has_come(time, now)
  if last is some(earlier) and time < earlier {
    fail error.conflict("The pot has a later entry.", code: "out_of_order")
  }

  time
}

fn check_has_come(time: Moment, now: Moment) {
  error.check(time <= now, "That time hasn't come yet.", code: "in_the_future")
}
