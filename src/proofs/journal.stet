// What has to be true of each row that an entry saves, given what its transaction has read. The
// claims at the top of main.stet ask these of every route.
part of journal

// Whether a mixture is what an entry added, stirred into what its pot held.
pub spec fn is_made_by_entry(
  made: Mixture,
  entry_id: EntryId,
  base_id: MixtureId?,
  base_grams: Held,
) -> Bool {
  any note(_, _, action) returned entry {
    entry.id == entry_id
      and was_holding(action.pot_id, base_grams, base_id)
      and action.grams is some(grams)
      and if action.paint_id is some(paint) {
        is_stirred(made, base_id, base_grams, Mixture.from_tube(paint), grams)
      } else {
        any colors.load(_, id) returned taken {
          action.taken_mixture_id == id and is_stirred(made, base_id, base_grams, taken, grams)
        }
      }
  }
}

spec fn was_holding(pot_id: PotId, grams: Held, mixture_id: MixtureId?) -> Bool {
  any pots.find(_, id, at) returned pot {
    id == pot_id and at is none and pot.grams == grams and pot.mixture_id == mixture_id
  }
}

spec fn is_stirred(
  made: Mixture,
  base_id: MixtureId?,
  base_grams: Held,
  added: Mixture,
  grams: Grams,
) -> Bool {
  if base_id is none {
    identical(made, added)
  } else {
    any colors.load(_, id) returned base {
      base_id == id and every paint: PaintId {
        mixture.conserves(paint, made, base, base_grams.units, added, grams.units)
      }
    }
  }
}
