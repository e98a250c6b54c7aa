// Says how to mix a small batch of an earlier color, in amounts that a scale can weigh.
part proofs/planning

import json { Json }
import server/http { SignedIn }
import server/verbs { Verbs }
import ./batch_search { BatchSearch, BatchSize }
import ./canvases
import ./colors { Color, Share }
import ./grams { Grams }
import ./ids { MixtureId, PaintId, PassageId, PotId }
import ./mixture { Mixture }
import ./pots
import ./rounding { TubeSteps }
import ./search

pub fn add_routes(edit router: http.Router<Text>) {
  router.read("GET /passages/:id/batch", plan_for_passage)
  router.read("GET /mixtures/:id/batch", plan_for_mixture)
}

data BatchPlan {
  mixture_id: MixtureId,
  shares: List<Share>,
  scoop: PlannedScoop?,
  add: List<PlannedSqueeze>,
  makes: List<Share>,
  off_by: Difference,
  missing: List<Missing>,
}

BatchPlan is Json { writes_null = true }

data PlannedScoop { pot_id: PotId, pot: Text, mixture_id: MixtureId, grams: Grams }
data PlannedSqueeze { paint_id: PaintId, paint: Text, grams: Grams }
data Difference { share: Text, percent: Text }
data Missing { paint_id: PaintId, paint: Text }

fn plan_for_passage(
  _: SignedIn<Text>,
  request: http.Request,
  id: PassageId,
  wanted: BatchSize,
) -> BatchPlan {
  claim if succeeds {
    any canvases.last_coat_mixture(_, passage) returned mixture_id {
      passage == id and is_plan_for(result, mixture_id, wanted)
    }
  }

  describe(search.for_passage(id, wanted), request)
}

fn plan_for_mixture(
  _: SignedIn<Text>,
  request: http.Request,
  id: MixtureId,
  wanted: BatchSize,
) -> BatchPlan {
  claim if succeeds { is_plan_for(result, id, wanted) }

  describe(search.for_mixture(id, wanted), request)
}

type Found = search.Found<BatchSearch, BatchSize>

fn describe(found: Found, request: http.Request) -> BatchPlan {
  claim if succeeds { is_plan(result, found) }

  request.compute(() => plan_from(found))
}

fn plan_from(found: Found) -> BatchPlan {
  claim is_plan(result, found)

  squeezes = rounding.to_add(found.search.order, found.search.best)
  made = rounding.mix(found.search.best, squeezes)
  off_by = rounding.off_by(found.color.mixture, made)
  missing = found.color.mixture.parts.keys().filter(paint_id => not made.parts.has(paint_id))

  BatchPlan {
    mixture_id: found.mixture_id,
    shares: found.color.shares(),
    scoop: best_scoop(found),
    add: list_squeezes(found, squeezes),
    makes: Color { mixture: made, names: found.color.names }.shares(),
    off_by: Difference { share: off_by.exact_text(), percent: off_by.percent_text() },
    missing: missing.map(paint_id => Missing { paint_id, paint: found.color.name_of(paint_id) }),
  }
}

fn best_scoop(found: Found) -> PlannedScoop? {
  claim names_best(result, found)

  best = try found.search.best
  pot = found.pots.first_where(pot => pot.id == best.pot.pot_id) else panic("the best pot was read")
  PlannedScoop {
    pot_id: pot.id,
    pot: pot.name,
    mixture_id: pot.mixture_id else panic("only filled pots were read"),
    grams: Grams.units(best.steps * found.search.order.step),
  }
}

fn list_squeezes(found: Found, squeezes: TubeSteps) -> List<PlannedSqueeze> {
  claim lists(result, squeezes, found.search.order.step)

  needed = squeezes.keys().filter(paint_id => squeezes[paint_id] > 0)
  needed.map(paint_id => PlannedSqueeze {
    paint_id,
    paint: found.color.name_of(paint_id),
    grams: Grams.units(squeezes[paint_id] * found.search.order.step),
  })
}
