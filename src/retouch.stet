// Says how to recover an earlier color from the pots as they are now.
part proofs/retouch

import json { Json }
import server/http { SignedIn }
import server/verbs { Verbs }
import ./canvases
import ./colors { Color, Share }
import ./fraction { Fraction, nat }
import ./ids { MixtureId, PaintId, PassageId }
import ./mixture { Amounts, part_of, total }
import ./pots { Pot }
import ./recipe
import ./retouch_search { LeastWeight, RetouchSearch }
import ./search

pub fn add_routes(edit router: http.Router<Text>) {
  router.read("GET /passages/:id/retouch", retouch_passage)
  router.read("GET /mixtures/:id/retouch", retouch_mixture)
}

// The color to recover, and how. There's no plan if every pot is empty or has a foreign paint.
data Retouch { mixture_id: MixtureId, shares: List<Share>, plan: RetouchPlan? }
Retouch is Json { writes_null = true }

data RetouchPlan { pot: Pot, add: List<Addition>, total_grams: Amount }
data Addition { paint_id: PaintId, paint: Text, grams: Amount }

// Both are text, since matching a faint trace of a paint may take more than any number type holds.
data Amount { exact: Text, rounded: Text }

fn retouch_passage(
  _: SignedIn<Text>,
  request: http.Request,
  id: PassageId,
  wanted: LeastWeight,
) -> Retouch {
  claim if succeeds {
    any canvases.last_coat_mixture(_, passage) returned mixture_id {
      passage == id and is_reply_for(result, mixture_id, wanted)
    }
  }

  describe(search.for_passage(id, wanted), request)
}

fn retouch_mixture(
  _: SignedIn<Text>,
  request: http.Request,
  id: MixtureId,
  wanted: LeastWeight,
) -> Retouch {
  claim if succeeds { is_reply_for(result, id, wanted) }

  describe(search.for_mixture(id, wanted), request)
}

type Found = search.Found<RetouchSearch, LeastWeight>

fn describe(found: Found, request: http.Request) -> Retouch {
  claim if succeeds { is_reply(result, found) }

  request.compute(() => Retouch {
    mixture_id: found.mixture_id,
    shares: found.color.shares(),
    plan: plan_from(found),
  })
}

fn plan_from(found: Found) -> RetouchPlan? {
  claim is_plan(result, found)

  start = try found.search.best
  pot = found.pots.first_where(pot => pot.id == start.pot.pot_id)
    else panic("the best pot was read")
  amounts = recipe.amounts_to_add(start.pot, found.search.goal, start.added)
  RetouchPlan { pot, add: additions(amounts, found.color), total_grams: in_grams(start.added) }
}

fn additions(amounts: Amounts, color: Color) -> List<Addition> {
  claim lists(result, amounts)

  needed = amounts.parts.keys().filter(paint_id => not amounts.parts[paint_id].is_zero())
  needed.map(paint_id => Addition {
    paint_id,
    paint: color.name_of(paint_id),
    grams: in_grams(Fraction(copy amounts.parts[paint_id], copy amounts.denominator)),
  })
}

fn in_grams(milligrams: Fraction) -> Amount {
  claim states(result, milligrams.numerator.value(), milligrams.denominator.value())

  weight = Fraction(milligrams.numerator, milligrams.denominator.mul(nat(1000)))
  Amount { exact: weight.exact_text(), rounded: weight.rounded_text() }
}
