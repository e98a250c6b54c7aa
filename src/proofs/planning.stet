// What planning.stet's claims say of a reply. They carry what's proved of the search and the
// rounding through to the pot and the weights that it lists.
part of planning

// Whether a plan comes from a search for this color, weight and step.
spec fn is_plan_for(plan: BatchPlan, mixture_id: MixtureId, wanted: BatchSize) -> Bool {
  any search.search_pots<BatchSearch, BatchSize>(_, id, asked) returned found {
    id == mixture_id and asked == wanted and is_plan(plan, found)
  }
}

// A plan has the search's best scoop, and squeezes that make it up to the order's weight, with each
// paint near its ideal. It says exactly what color those make.
spec fn is_plan(plan: BatchPlan, found: Found) -> Bool {
  opaque
  (order, best) = (found.search.order, found.search.best)
  plan.mixture_id == found.mixture_id
    and colors.lists_shares(plan.shares, order.target)
    and names_best(plan.scoop, found)
    and any squeezes: TubeSteps {
      lists(plan.add, squeezes, order.step)
        and batch_search.steps_in(best) + squeezes.values().sum() == order.steps
        and (every paint: PaintId {
          rounding.is_near_ideal(paint, order, best, rounding.steps_of(squeezes, paint))
        })
        and any made: Mixture {
          rounding.is_mixed_from(made, best, squeezes) and colors.lists_shares(plan.makes, made)
        }
    }
}

spec fn names_best(listed: PlannedScoop?, found: Found) -> Bool {
  best = found.search.best else return listed is none
  scoop = listed else return false
  scoop.pot_id == best.pot.pot_id
    and scoop.grams.units == best.steps * found.search.order.step
    and any pot in found.pots {
      pot.id == scoop.pot_id and pot.mixture_id == scoop.mixture_id
    }
}

// Whether `add` has each squeeze that isn't zero, once, and nothing else.
spec fn lists(add: [PlannedSqueeze], squeezes: TubeSteps, step: Int) -> Bool {
  add.map(item => item.paint_id)
      == squeezes.keys().filter(paint => rounding.steps_of(squeezes, paint) > 0)
    and every item in add {
      item.grams.units == rounding.steps_of(squeezes, item.paint_id) * step
    }
}
