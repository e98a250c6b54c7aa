// Picks the pot that can give most toward a batch. Amounts here are in steps of the scale.
import ./fraction { Fraction, nat }
import ./mixture { Mixture }
import ./recipe { Candidate }

pub type Steps = Int where it >= 0

// A batch of `color` that weighs so many `steps`, each of `step` milligrams.
pub data Order { color: Mixture, steps: Steps, step: Int } where steps > 0 and step > 0

pub data Scoop { pot: Candidate, steps: Steps }

// It's shown one pot at a time, oldest first, as the search for a retouch is.
pub type Search { pub readonly order: Order, pub readonly best: Scoop? = none }

pub fn Search.new(take order: Order) -> Search { Search { order } }

pub fn Search.consider(edit self, pot: Candidate) {
  steps = most_from(pot, @order)
  if steps == 0 { return }
  if @best is some(best) and (steps, pot.weight) <= (best.steps, best.pot.weight) { return }
  @best = Scoop { pot, steps }
}

// Returns the most that a pot can give without taking a paint above its ideal weight.
fn most_from(pot: Candidate, order: Order) -> Steps {
  paints = pot.mixture.parts.keys()
  if paints.any(paint => not order.color.parts.has(paint)) { return 0 }

  var most = pot.weight / order.step
  for paint in paints {
    // These are over the same denominator.
    ideal = order.color.part(paint).mul(pot.mixture.whole).mul(nat(order.steps))
    in_one_step = pot.mixture.part(paint).mul(order.color.whole)
    if in_one_step.mul(nat(most)).compare(ideal) > 0 {
      most = Fraction(ideal, in_one_step).split().0
    }
  }

  most
}
