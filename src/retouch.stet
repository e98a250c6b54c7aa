// Says how to recover an earlier color from the pots as they are now.
part proofs/retouch

import error
import json { Json }
import server/db { Tx }
import server/http { SignedIn }
import server/slots
import server/verbs { Verbs }
import ./canvases
import ./colors { Color, Share }
import ./fraction { Fraction, nat }
import ./grams { Held }
import ./ids { MixtureId, PaintId, PassageId, PotId }
import ./mixture { Mixture, part_of, total }
import ./pots { Pot }
import ./recipe { Amounts, Candidate, Goal }
import ./search { Search }

pub fn add_routes(edit router: http.Router<Text>) {
  router.read("GET /passages/:id/retouch", retouch_passage)
  router.read("GET /mixtures/:id/retouch", retouch_mixture)
}

data Wanted is http.Query { min_grams: Held = 0 }

// The color to recover, and how. There's no plan if every pot is empty or has a foreign paint.
data Retouch { mixture_id: MixtureId, shares: List<Share>, plan: Plan? }
Retouch is Json { writes_null = true }

data Plan { pot: Pot, add: List<Addition>, total_grams: Amount }
data Addition { paint_id: PaintId, paint: Text, grams: Amount }

// Both are text, since matching a faint trace of a paint may take more than any number type holds.
data Amount { exact: Text, rounded: Text }

fn retouch_passage(
  _: SignedIn<Text>,
  request: http.Request,
  id: PassageId,
  wanted: Wanted,
) -> Retouch {
  claim if succeeds {
    any last_coat(_, passage) returned color {
      passage == id and is_reply_for(result, color, wanted)
    }
  }

  found = search_in_turn(tx => search_pots(edit tx, last_coat(edit tx, id), wanted))
  found.describe(request)
}

fn retouch_mixture(
  _: SignedIn<Text>,
  request: http.Request,
  id: MixtureId,
  wanted: Wanted,
) -> Retouch {
  claim if succeeds { is_reply_for(result, id, wanted) }

  found = search_in_turn(tx => {
    colors.check_exists(edit tx, id)
    search_pots(edit tx, id, wanted)
  })

  found.describe(request)
}

// A search keeps a connection and a core busy until it has seen every pot, so the rest of those
// have to be left for other requests. Searches for batches count too.
const max_searches = 2

pub fn search_in_turn<T: Owned>(search: fn(edit Tx) -> T fails error.Error) -> T {
  slots.run_when_free("search", () => max_searches, 1m, () => db.snapshot(tx => search(edit tx)))
    else fail error.unavailable("Too many retouches are being worked out.", code: "busy")
}

pub fn last_coat(edit tx: Tx, id: PassageId) -> MixtureId {
  canvases.check_passage_exists(edit tx, id)
  coat = tx.one<MixtureId?>("""
    select taken_mixture_id from entry where passage_id = {id} order by at desc, id desc limit 1
    """)
    else fail error.conflict("That passage hasn't been painted.", code: "not_painted")
  coat else panic("a coat names its mixture")
}

// All that a reply needs from the database.
type Found { mixture_id: MixtureId, color: Color, search: Search, pots: List<Pot> }
  claim identical(@search.goal.color, @color.mixture)

  // The search was shown each of these pots and no other, with its weight in milligrams.
  claim @search.seen.size == @pots.size and every at, pot in @pots {
    @search.seen[at].pot_id == pot.id and @search.seen[at].weight == pot.grams.units
  }

fn search_pots(edit tx: Tx, mixture_id: MixtureId, wanted: Wanted) -> Found {
  // The goal is the color and the weight that were asked for.
  claim if succeeds {
    result.mixture_id == mixture_id
      and was_loaded(mixture_id, result.color.mixture)
      and result.search.goal.least == wanted.min_grams.units
  }

  // No filled pot is left out, and each is shown with its own color.
  claim if succeeds {
    last pots.all_filled returned filled and identical(filled, result.pots)
  }

  claim if succeeds {
    every at, pot in result.pots { was_loaded(pot.mixture_id, result.search.seen[at].mixture) }
  }

  color = colors.load_color(edit tx, mixture_id)
  var finder = Search(Goal { color: color.mixture, least: wanted.min_grams.units })

  filled = pots.all_filled(edit tx)
  for done, pot in filled {
    invariant finder.seen.size == done

    mixture = colors.load(edit tx, pot.mixture_id else panic("only filled pots were read"))
    finder.consider(Candidate { pot_id: pot.id, weight: pot.grams.units, mixture })
  }

  Found { mixture_id, color, search: finder, pots: filled }
}

fn Found.describe(self, request: http.Request) -> Retouch {
  claim if succeeds { is_reply(result, self) }

  request.compute(() => Retouch { mixture_id: @mixture_id, shares: @color.shares(), plan: @plan() })
}

fn Found.plan(self) -> Plan? {
  claim is_plan(result, self)

  start = try @search.best
  pot = @pots.first_where(pot => pot.id == start.pot.pot_id) else panic("the best pot was read")
  amounts = recipe.amounts_to_add(start.pot, @search.goal, start.added)
  Plan { pot, add: additions(amounts, @color), total_grams: in_grams(start.added) }
}

fn additions(amounts: Amounts, color: Color) -> List<Addition> {
  claim lists(result, amounts)

  needed = amounts.parts.keys().filter(paint_id => not amounts.parts[paint_id].is_zero())
  needed.map(paint_id => Addition {
    paint_id,
    paint: color.name_of(paint_id),
    grams: in_grams(Fraction(copy amounts.parts[paint_id], copy amounts.denominator)),
  })
}

fn in_grams(milligrams: Fraction) -> Amount {
  claim states(result, milligrams.numerator.value(), milligrams.denominator.value())

  weight = Fraction(milligrams.numerator, milligrams.denominator.mul(nat(1000)))
  Amount { exact: weight.exact_text(), rounded: weight.rounded_text() }
}
