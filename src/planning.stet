// Says how to mix a small batch of an earlier color, in amounts that a scale can weigh.
part proofs/planning

import json { Json }
import server/db { Tx }
import server/http { SignedIn }
import server/verbs { Verbs }
import ./colors { Color, Share }
import ./grams { Grams, Portion }
import ./ids { MixtureId, PaintId, PassageId, PotId }
import ./mixture { Mixture }
import ./pots { Pot }
import ./recipe { Candidate }
import ./retouch { was_loaded }
import ./rounding { Squeezes }
import ./scoops { Order, Search }

pub fn add_routes(edit router: http.Router<Text>) {
  router.read("GET /passages/:id/batch", plan_for_passage)
  router.read("GET /mixtures/:id/batch", plan_for_mixture)
}

// The batch's weight, and the least that the scale shows.
data Wanted is http.Query { grams: Portion, step: Portion }
  where grams.units % step.units == 0, "needs grams to be a multiple of step"

data Plan {
  mixture_id: MixtureId,
  shares: List<Share>,
  scoop: Scoop?,
  add: List<Squeeze>,
  makes: List<Share>,
  off_by: Difference,
  missing: List<Missing>,
}

Plan is Json { writes_null = true }

data Scoop { pot_id: PotId, pot: Text, mixture_id: MixtureId, grams: Grams }
data Squeeze { paint_id: PaintId, paint: Text, grams: Grams }
data Difference { share: Text, percent: Text }
data Missing { paint_id: PaintId, paint: Text }

fn plan_for_passage(
  _: SignedIn<Text>,
  request: http.Request,
  id: PassageId,
  wanted: Wanted,
) -> Plan {
  claim if succeeds {
    any retouch.last_coat(_, passage) returned color {
      passage == id and is_plan_for(result, color, wanted)
    }
  }

  found = retouch.search_in_turn(tx => search_pots(edit tx, retouch.last_coat(edit tx, id), wanted))
  found.describe(request)
}

fn plan_for_mixture(
  _: SignedIn<Text>,
  request: http.Request,
  id: MixtureId,
  wanted: Wanted,
) -> Plan {
  claim if succeeds { is_plan_for(result, id, wanted) }

  found = retouch.search_in_turn(tx => {
    colors.check_exists(edit tx, id)
    search_pots(edit tx, id, wanted)
  })

  found.describe(request)
}

// All that a reply needs from the database.
type Found { mixture_id: MixtureId, color: Color, search: Search, pots: List<Pot> }
  claim identical(@search.order.color, @color.mixture)

  // The search was shown each of these pots and no other, with its weight in milligrams.
  claim @search.seen.size == @pots.size and every at, pot in @pots {
    @search.seen[at].pot_id == pot.id and @search.seen[at].weight == pot.grams.units
  }

fn search_pots(edit tx: Tx, mixture_id: MixtureId, wanted: Wanted) -> Found {
  // The order is for the color, the weight and the step that were asked for.
  claim if succeeds {
    result.mixture_id == mixture_id
      and was_loaded(mixture_id, result.color.mixture)
      and result.search.order.step == wanted.step.units
      and result.search.order.steps * wanted.step.units == wanted.grams.units
  }

  // No filled pot is left out, and each is shown with its own color.
  claim if succeeds {
    last pots.all_filled returned filled and identical(filled, result.pots)
  }

  claim if succeeds {
    every at, pot in result.pots { was_loaded(pot.mixture_id, result.search.seen[at].mixture) }
  }

  color = colors.load_color(edit tx, mixture_id)
  step = wanted.step.units
  var search = Search(Order { color: color.mixture, steps: wanted.grams.units / step, step })

  filled = pots.all_filled(edit tx)
  for done, pot in filled {
    invariant search.seen.size == done

    mixture = colors.load(edit tx, pot.mixture_id else panic("only filled pots were read"))
    search.consider(Candidate { pot_id: pot.id, weight: pot.grams.units, mixture })
  }

  Found { mixture_id, color, search, pots: filled }
}

fn Found.describe(self, request: http.Request) -> Plan {
  claim if succeeds { is_plan(result, self) }

  request.compute(() => @plan())
}

fn Found.plan(self) -> Plan {
  claim is_plan(result, self)

  squeezes = rounding.to_add(@search.order, @search.best)
  made = rounding.mix(@search.best, squeezes)
  off_by = rounding.off_by(@color.mixture, made)
  missing = @color.mixture.parts.keys().filter(paint_id => not made.parts.has(paint_id))

  Plan {
    mixture_id: @mixture_id,
    shares: @color.shares(),
    scoop: @scoop(),
    add: @list(squeezes),
    makes: Color { mixture: made, names: @color.names }.shares(),
    off_by: Difference { share: off_by.exact_text(), percent: off_by.percent_text() },
    missing: missing.map(paint_id => Missing { paint_id, paint: @color.name_of(paint_id) }),
  }
}

fn Found.scoop(self) -> Scoop? {
  claim names_best(result, self)

  best = try @search.best
  pot = @pots.first_where(pot => pot.id == best.pot.pot_id) else panic("the best pot was read")
  Scoop {
    pot_id: pot.id,
    pot: pot.name,
    mixture_id: pot.mixture_id else panic("only filled pots were read"),
    grams: Grams.units(best.steps * @search.order.step),
  }
}

fn Found.list(self, squeezes: Squeezes) -> List<Squeeze> {
  claim lists(result, squeezes, @search.order.step)

  needed = squeezes.keys().filter(paint_id => squeezes[paint_id] > 0)
  needed.map(paint_id => Squeeze {
    paint_id,
    paint: @color.name_of(paint_id),
    grams: Grams.units(squeezes[paint_id] * @search.order.step),
  })
}
