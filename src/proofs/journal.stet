// What has to be true of each row that an entry saves, given what its transaction has read. The
// claims at the top of main.stet ask these of every route.
part of journal

// Whether an action is the one that a request asked for. `at` is none if that gave no time.
pub spec fn is_as_asked(
  action: Action,
  kind: Kind,
  pot_id: PotId,
  grams: Grams?,
  at: Moment?,
) -> Bool {
  action.kind == kind
    and action.pot_id == pot_id
    and action.grams == grams
    and (at is none or at == action.at)
}

// Whether a mixture is what an entry added, stirred into what its pot held.
pub spec fn is_made_by_entry(
  made: Mixture,
  entry_id: EntryId,
  base_id: MixtureId?,
  base_grams: Held,
) -> Bool {
  any note(_, _, action) returned entry {
    entry.id == entry_id
      and (any pots.Locked.find returned pot {
        is_current(pot, action)
          and pot.id == action.pot_id
          and pot.grams == base_grams
          and pot.mixture_id == base_id
      })
      and action.grams is some(grams)
      and if action.paint_id is some(paint) {
        is_stirred(made, base_id, base_grams, Mixture.from_tube(paint), grams)
      } else {
        any colors.load(_, id) returned taken {
          action.taken_mixture_id == id and is_stirred(made, base_id, base_grams, taken, grams)
        }
      }
  }
}

spec fn is_stirred(
  made: Mixture,
  base_id: MixtureId?,
  base_grams: Held,
  added: Mixture,
  grams: Grams,
) -> Bool {
  if base_id is none {
    identical(made, added)
  } else {
    any colors.load(_, id) returned base {
      base_id == id and every paint: PaintId {
        mixture.conserves(paint, made, base, base_grams.units, added, grams.units)
      }
    }
  }
}

// Whether a pot was read, and read again after each state that the transaction has saved for it. A
// batch saves several, and each has to be built on the one before.
spec fn is_current(pot: Pot, action: Action) -> Bool {
  was_read(pot, action) and after save_state(_, _, pot_id, _, _) returned _ {
    pot_id != pot.id or was_read(pot, action)
  }
}

spec fn was_read(pot: Pot, action: Action) -> Bool {
  any pots.Locked.find(_, _, _, at) returned found {
    found == pot and reads_as_it_stood(action, at)
  }
}

// Whether a pot that's read as of `at` is as the action finds it. None reads its last state.
spec fn reads_as_it_stood(action: Action, at: Moment?) -> Bool {
  at == action.at or (at is none and not may_come_early(action))
}

spec fn may_come_early(action: Action) -> Bool { action.kind == :coat and action.grams is none }

pub spec fn names_its_color(action: Action) -> Bool {
  match action.kind {
    :squeeze | :weighing => action.taken_mixture_id is none
    :return => action.taken_mixture_id is not none  // `returns.is_covered` says which.
    :scoop | :coat => any pots.Locked.find returned pot {
      is_current(pot, action)
        and pot.id == (action.from_pot_id else action.pot_id)
        and pot.mixture_id is not none
        and pot.mixture_id == action.taken_mixture_id
    }
  }
}

pub spec fn is_in_order(action: Action) -> Bool {
  may_come_early(action) or any pots.last_entry_time(_, ids) returned last {
    ids.has(action.pot_id)
      and (if action.from_pot_id is some(source) { ids.has(source) })
      and (if last is some(earlier) { action.at >= earlier })
  }
}

// Whether a pot's new state is what an entry leaves of the one before.
pub spec fn is_left_by_entry(
  entry: Stamp,
  pot_id: PotId,
  grams: Held,
  mixture_id: MixtureId?,
) -> Bool {
  any note(_, _, action) returned noted {
    noted == entry
      and (pot_id == action.pot_id or action.from_pot_id == pot_id)
      and any pots.Locked.find returned pot {
        pot.id == pot_id
          and is_current(pot, action)
          and grams.units == weight_after(action, pot)
          and if action.kind == :return {
            is_left_by_return(entry, action, pot, mixture_id)
          } else if adds_to(action, pot) {
            is_new_mixture(entry, mixture_id)
          } else {
            grams <= pot.grams and mixture_id == if grams == 0 { none } else { pot.mixture_id }
          }
      }
  }
}

spec fn is_new_mixture(entry: Stamp, mixture_id: MixtureId?) -> Bool {
  any colors.save(_, _, made_by, _, _) returned id { made_by == entry.id and mixture_id == id }
}

// A return leaves the coat's very mixture or a new one that's made from it, so the pot's ancestry
// has all of the coat's. It's the coat's only if no other paint was there.
spec fn is_left_by_return(entry: Stamp, action: Action, pot: Pot, mixture_id: MixtureId?) -> Bool {
  if pot.mixture_id is none or pot.mixture_id == action.taken_mixture_id {
    mixture_id == action.taken_mixture_id
  } else {
    is_new_mixture(entry, mixture_id)
  }
}

spec fn adds_to(action: Action, pot: Pot) -> Bool {
  action.kind is :squeeze | :scoop | :return and pot.id == action.pot_id
}

// In milligrams.
spec fn weight_after(action: Action, pot: Pot) -> Int {
  stated = action.grams?.units else 0
  if action.kind == :weighing { return stated }
  if adds_to(action, pot) { pot.grams.units + stated } else { pot.grams.units - stated }
}
