// Picks the pot that can give most toward a batch. Amounts here are in steps of the scale.
import server/http
import ./fraction { Fraction, nat }
import ./grams { Portion }
import ./ids { PaintId }
import ./mixture { Mixture, part_of }
import ./search { Candidate, Search }

// The batch's weight, and the least that the scale shows.
pub data BatchSize is http.Query { grams: Portion, step: Portion }
  where grams.units % step.units == 0, "needs grams to be a multiple of step"

pub type Steps = Int where it >= 0

// A batch of `target` that weighs so many `steps`, each of `step` milligrams.
pub data Order { target: Mixture, steps: Steps, step: Int } where steps > 0 and step > 0

// So many steps that a pot could give.
pub data PossibleScoop { pot: Candidate, steps: Steps }

// Whether so many steps from a pot have no more than the ideal weight of `paint`. That's
//   pot's share * steps <= target's share * order's steps
// with both sides multiplied by the two wholes.
spec fn has_room_for(paint: PaintId, pot: Candidate, steps: Int, order: Order) -> Bool {
  part_of(pot.mixture.parts, paint) * order.target.whole.value() * steps
    <= part_of(order.target.parts, paint) * pot.mixture.whole.value() * order.steps
}

pub spec fn can_give(pot: Candidate, steps: Int, order: Order) -> Bool {
  steps * order.step <= pot.weight
    and every paint, _ in pot.mixture.parts { has_room_for(paint, pot, steps, order) }
}

spec fn gives_at_most(pot: Candidate, most: Int, order: Order) -> Bool {
  every steps: Int {
    if can_give(pot, steps, order) { steps <= most }
  }
}

pub spec fn steps_in(scoop: PossibleScoop?) -> Int { scoop?.steps else 0 }

pub type BatchSearch {
  pub readonly order: Order,
  pub readonly best: PossibleScoop? = none,
  pub readonly seen: ProofOnly<List<Candidate>> = proof_only([]),
}
  // The best is from one of the pots that were shown, which can give that much.
  claim if @best is some(scoop) {
    @seen.has(scoop.pot) and scoop.steps > 0 and can_give(scoop.pot, scoop.steps, @order)
  }

  // It never has a paint that the color lacks.
  claim if @best is some(scoop) {
    every paint, _ in scoop.pot.mixture.parts { @order.target.parts.has(paint) }
  }

  // No pot could give more. So there's a scoop if any could give one step.
  claim every pot in @seen { gives_at_most(pot, steps_in(@best), @order) }

pub BatchSearch is Search<BatchSize> {
  spec fn target(self) -> Mixture { @order.target }
  spec fn shown(self) -> List<Candidate> { @seen }

  spec fn is_for(self, wanted: BatchSize) -> Bool {
    @order.step == wanted.step.units and @order.steps * wanted.step.units == wanted.grams.units
  }

  fn start(target: Mixture, wanted: BatchSize) -> BatchSearch {
    step = wanted.step.units
    BatchSearch { order: Order { target, steps: wanted.grams.units / step, step } }
  }

  fn consider(edit self, pot: Candidate) {
    claim identical(@order, old @order) and identical(@seen, old @seen + [pot])

    scoop = PossibleScoop { pot, steps: most_from(pot, @order) }
    if scoop.beats(@best) { @best = scoop }
    @seen = proof_only(@seen + [pot])
  }
}

// Of two pots that give the same, the fuller wins.
fn PossibleScoop.beats(self, best: PossibleScoop?) -> Bool {
  other = best else return @steps > 0
  @steps > other.steps or (@steps == other.steps and @pot.weight > other.pot.weight)
}

// Returns the most that a pot can give without taking a paint above its ideal weight.
fn most_from(pot: Candidate, order: Order) -> Steps {
  claim can_give(pot, result, order) and gives_at_most(pot, result, order)

  paints = pot.mixture.parts.keys()
  if paints.any(paint => not order.target.parts.has(paint)) { return 0 }

  var most = pot.weight / order.step
  for at, paint in paints {
    invariant most >= 0 and most * order.step <= pot.weight and gives_at_most(pot, most, order)
    invariant every earlier in paints[..at] { has_room_for(earlier, pot, most, order) }

    most = cut_to_fit(most, paint, pot, order)
  }

  most
}

// Returns the most of these steps that one paint has room for.
fn cut_to_fit(steps: Steps, paint: PaintId, pot: Candidate, order: Order) -> Steps {
  claim result <= steps and has_room_for(paint, pot, result, order)
  claim every other: Int {
    if other <= steps and has_room_for(paint, pot, other, order) { other <= result }
  }

  // These are over the same denominator.
  ideal = order.target.part(paint).mul(pot.mixture.whole).mul(nat(order.steps))
  in_one_step = pot.mixture.part(paint).mul(order.target.whole)
  if in_one_step.mul(nat(steps)).compare(ideal) <= 0 { return steps }
  Fraction(ideal, in_one_step).split().0
}
