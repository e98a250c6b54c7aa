// What retouch.stet's claims say of a reply. They carry what's proved of the search and the recipe
// through to the pot that it names, and to the digits of its amounts.
part of retouch

// Whether a reply comes from a search for this color and weight.
spec fn is_reply_for(reply: Retouch, mixture_id: MixtureId, wanted: LeastWeight) -> Bool {
  any search.search_pots<RetouchSearch, LeastWeight>(_, id, asked) returned found {
    id == mixture_id and asked == wanted and is_reply(reply, found)
  }
}

spec fn is_reply(reply: Retouch, found: Found) -> Bool {
  opaque
  reply.mixture_id == found.mixture_id
    and colors.lists_shares(reply.shares, found.color.mixture)
    and is_plan(reply.plan, found)
}

// There's a plan just if the search has a best pot. It names that pot, and lists amounts that give
// it the goal's share of every paint, and add up to the least that the search found.
spec fn is_plan(offered: RetouchPlan?, found: Found) -> Bool {
  start = found.search.best else return offered is none
  plan = offered else return false
  (added, unit) = (start.added.numerator.value(), start.added.denominator.value())
  plan.pot.id == start.pot.pot_id
    and found.pots.has(plan.pot)
    and states(plan.total_grams, added, unit)
    and any amounts: Amounts {
      amounts.denominator.value() > 0
        and lists(plan.add, amounts)
        and total(amounts.parts) * unit == added * amounts.denominator.value()
        and every paint: PaintId {
          recipe.restores(paint, amounts, start.pot, found.search.goal)
        }
    }
}

// Whether `add` has each amount that isn't zero, once, and nothing else.
spec fn lists(add: [Addition], amounts: Amounts) -> Bool {
  add.map(item => item.paint_id)
      == amounts.parts.keys().filter(paint => part_of(amounts.parts, paint) > 0)
    and every item in add {
      states(item.grams, part_of(amounts.parts, item.paint_id), amounts.denominator.value())
    }
}

// Whether an amount is `milligrams / denominator`, in grams.
spec fn states(amount: Amount, milligrams: Int, denominator: Int) -> Bool {
  fraction.spells(amount.exact, milligrams, 1000 * denominator)
    and fraction.approximates(amount.rounded, milligrams, 1000 * denominator)
}
