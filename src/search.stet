// Looks through the filled pots for a way back to an earlier color. retouch_search.stet and
// batch_search.stet each say which pot is best for their own job.
import error
import server/db { Tx }
import server/slots
import ./canvases
import ./colors { Color }
import ./grams { Milligrams }
import ./ids { MixtureId, PassageId, PotId }
import ./mixture { Mixture }
import ./pots { Pot }

// A pot that has paint in it.
pub data Candidate { pot_id: PotId, weight: Milligrams, mixture: Mixture } where weight > 0

// A search is shown one pot at a time, oldest first, so that a studio's mixtures needn't all be in
// memory together. `Wanted` says how much of the target the caller asked for.
pub trait Search<Wanted>: Owned {
  spec target(self) -> Mixture
  spec is_for(self, wanted: Wanted) -> Bool
  spec shown(self) -> List<Candidate>

  start(target: Mixture, wanted: Wanted) -> Self
    claim identical(result.target(), target) and result.is_for(wanted) and result.shown().size == 0

  consider(edit self, pot: Candidate)
    claim identical(@target(), old @target()) and identical(@shown(), old @shown() + [pot])
    claim every wanted: Wanted { @is_for(wanted) == old @is_for(wanted) }
}

// All that a reply needs from the database.
pub type Found<S: Search<Wanted>, Wanted: Owned> {
  pub readonly mixture_id: MixtureId,
  pub readonly color: Color,
  pub readonly search: S,
  pub readonly pots: List<Pot>,
}
  claim identical(@search.target(), @color.mixture)

  // The search was shown each of these pots and no other, with its weight in milligrams.
  claim @search.shown().size == @pots.size and every at, pot in @pots {
    @search.shown()[at].pot_id == pot.id and @search.shown()[at].weight == pot.grams.units
  }

pub fn for_passage<S: Search<Wanted>, Wanted: Owned>(
  id: PassageId,
  wanted: Wanted,
) -> Found<S, Wanted> {
  in_turn(tx => search_pots<S, Wanted>(edit tx, canvases.last_coat_mixture(edit tx, id), wanted))
}

pub fn for_mixture<S: Search<Wanted>, Wanted: Owned>(
  id: MixtureId,
  wanted: Wanted,
) -> Found<S, Wanted> {
  in_turn(tx => {
    colors.check_exists(edit tx, id)
    search_pots<S, Wanted>(edit tx, id, wanted)
  })
}

// A search keeps a connection and a core busy until it has seen every pot, so the rest of those
// have to be left for other requests. Both kinds of search count toward this.
const max_searches = 2

fn in_turn<T: Owned>(search: fn(edit Tx) -> T fails error.Error) -> T {
  slots.run_when_free("search", () => max_searches, 1m, () => db.snapshot(tx => search(edit tx)))
    else fail error.unavailable("Too many retouches are being worked out.", code: "busy")
}

fn search_pots<S: Search<Wanted>, Wanted: Owned>(
  edit tx: Tx,
  mixture_id: MixtureId,
  wanted: Wanted,
) -> Found<S, Wanted> {
  // The search is for the color and the amount that were asked for.
  claim if succeeds {
    result.mixture_id == mixture_id
      and was_loaded(mixture_id, result.color.mixture)
      and result.search.is_for(wanted)
  }

  // No filled pot is left out, and each is shown with its own color.
  claim if succeeds {
    last pots.all_filled returned filled and identical(filled, result.pots)
  }

  claim if succeeds {
    every at, pot in result.pots {
      was_loaded(pot.mixture_id, result.search.shown()[at].mixture)
    }
  }

  color = colors.load_color(edit tx, mixture_id)
  var search = S.start(color.mixture, wanted)

  filled = pots.all_filled(edit tx)
  for done, pot in filled {
    invariant search.shown().size == done

    mixture = colors.load(edit tx, pot.mixture_id else panic("only filled pots were read"))
    search.consider(Candidate { pot_id: pot.id, weight: pot.grams.units, mixture })
  }

  Found { mixture_id, color, search, pots: filled }
}

spec fn was_loaded(id: MixtureId?, mixture: Mixture) -> Bool {
  any colors.load(_, asked) returned loaded { id == asked and identical(loaded, mixture) }
}
