// Works out what to add to a pot to make it a target color. Weights here are in milligrams.
//
// Paint can't be taken out. So the paint that the pot has most of, relative to the target, decides
// what the pot has to weigh in the end, and the others are added to match it.
part proofs/recipe

import big { Nat }
import ./fraction { Fraction, at_most, nat, order_is_transitive }
import ./grams { Milligrams }
import ./ids { PaintId }
import ./mixture { Amounts, Mixture, Parts, part_of, total }
import ./search { Candidate }

// The color to make, and the least weight of it that will do.
pub data Goal { target: Mixture, least: Milligrams }

pub spec fn has_foreign_paint(pot: Candidate, goal: Goal) -> Bool {
  any paint, _ in pot.mixture.parts { not goal.target.parts.has(paint) }
}

// The pot's weight once `added` is in it, times `added`'s denominator.
pub spec fn final_weight(pot: Candidate, added: Fraction) -> Int {
  pot.weight * added.denominator.value() + added.numerator.value()
}

// Whether the pot has no more of `paint` than it should in the end. That's
//   pot's share * pot's weight <= goal's share * final weight
// with both sides multiplied by the three denominators.
pub spec fn has_room_for(paint: PaintId, pot: Candidate, goal: Goal, added: Fraction) -> Bool {
  part_of(pot.mixture.parts, paint)
      * (pot.weight * goal.target.whole.value() * added.denominator.value())
    <= part_of(goal.target.parts, paint) * (pot.mixture.whole.value() * final_weight(pot, added))
}

// Whether the goal can be met by adding this much paint in all, and taking none out.
pub spec fn is_enough(added: Fraction, pot: Candidate, goal: Goal) -> Bool {
  final_weight(pot, added) >= goal.least * added.denominator.value()
    and every paint, _ in pot.mixture.parts { has_room_for(paint, pot, goal, added) }
}

// Returns the least paint that the pot needs, or none if no amount would do.
pub fn least_to_add(pot: Candidate, goal: Goal) -> Fraction? {
  claim (result is none) == has_foreign_paint(pot, goal)
  claim if result is some(added) { is_enough(added, pot, goal) }
  claim every other: Fraction {
    if is_enough(other, pot, goal) { result is some(added) and at_most(added, other) }
  }

  key = try strongest_paint(pot.mixture, goal.target)
  for_shares = final_weight_for(key, pot, goal)
  for_amount = Fraction(nat(max(goal.least, pot.weight)), nat(1))
  size = if for_shares.compare(for_amount) >= 0 { for_shares } else { for_amount }

  excess = size.numerator.checked_sub(size.denominator.mul(nat(pot.weight)))
    else panic("the final weight is at least the pot's")
  added = Fraction(excess, size.denominator)

  proof more_weight_is_enough(key, pot, goal, for_shares, size, added)
  prove every other: Fraction {
    if is_enough(other, pot, goal) { at_most(added, other) }
  } by {
    less_weight_is_not_enough(key, pot, goal, for_shares, size, added, other)
  }

  added
}

// Returns the final weight at which the pot already has just its share of `paint`.
fn final_weight_for(paint: PaintId, pot: Candidate, goal: Goal) -> Fraction {
  require goal.target.parts.has(paint)
  claim is_final_weight_for(result, paint, pot, goal)

  Fraction(
    pot.mixture.part(paint).mul(goal.target.whole).mul(nat(pot.weight)),
    goal.target.part(paint).mul(pot.mixture.whole),
  )
}

// Whether the ratio of `pot`'s share to `target`'s is at least as high for `key` as for `paint`.
spec fn is_as_strong(key: PaintId, paint: PaintId, pot: Mixture, target: Mixture) -> Bool {
  part_of(pot.parts, paint) * part_of(target.parts, key)
    <= part_of(pot.parts, key) * part_of(target.parts, paint)
}

// Returns the paint that `pot` has most of, relative to `target`, or none if it has a foreign one.
fn strongest_paint(pot: Mixture, target: Mixture) -> PaintId? {
  claim (result is none) == any paint, _ in pot.parts { not target.parts.has(paint) }
  claim if result is some(key) {
    pot.parts.has(key) and every paint, _ in pot.parts { is_as_strong(key, paint, pot, target) }
  }

  paints = pot.parts.keys()
  if paints.any(paint => not target.parts.has(paint)) { return none }

  var key = paints[0]
  for at, paint in paints {
    invariant pot.parts.has(key)
    invariant every earlier in paints[..at] { is_as_strong(key, earlier, pot, target) }

    if pot.part(paint).mul(target.part(key)).compare(pot.part(key).mul(target.part(paint))) > 0 {
      prove every earlier in paints[..at] { is_as_strong(paint, earlier, pot, target) } by {
        order_is_transitive(
          part_of(pot.parts, earlier),
          part_of(target.parts, earlier),
          part_of(pot.parts, key),
          part_of(target.parts, key),
          part_of(pot.parts, paint),
          part_of(target.parts, paint),
        )
      }

      key = paint
    }
  }

  key
}

// Shares `added` out among the goal's paints.
pub fn amounts_to_add(pot: Candidate, goal: Goal, added: Fraction) -> Amounts {
  proved require is_enough(added, pot, goal)
  claim result.denominator.value() > 0

  // They add up to `added`.
  claim total(result.parts) * added.denominator.value()
    == added.numerator.value() * result.denominator.value()

  // With them, the pot has exactly the goal's share of every paint.
  claim every paint: PaintId { restores(paint, result, pot, goal) }

  size = added.denominator.mul(nat(pot.weight)).add(added.numerator)
  scale = goal.target.whole.mul(added.denominator)
  var parts = Parts()
  mixture.add_scaled(edit parts, goal.target.parts, pot.mixture.whole.mul(size))
  mixture.subtract_scaled(edit parts, pot.mixture.parts, scale.mul(nat(pot.weight)))
  denominator = scale.mul(pot.mixture.whole)

  // Half of these digits usually cancel, and it's far quicker to find that once than for each
  // paint.
  common = mixture.common_divisor(parts, denominator)
  amounts = Amounts {
    parts: mixture.divide_all(parts, common),
    denominator: fraction.divide_exactly(denominator, common),
  }

  spec long = Amounts { parts, denominator }
  prove total(parts) * added.denominator.value() == added.numerator.value() * denominator.value()
  proof dividing_keeps_ratio(
    total(parts),
    denominator.value(),
    total(amounts.parts),
    amounts.denominator.value(),
    common.value(),
    added.numerator.value(),
    added.denominator.value(),
  )
  prove every paint: PaintId { restores(paint, amounts, pot, goal) } by {
    difference_restores(
      part_of(pot.mixture.parts, paint),
      pot.mixture.whole.value(),
      part_of(goal.target.parts, paint),
      goal.target.whole.value(),
      pot.weight,
      added.denominator.value(),
      size.value(),
      part_of(parts, paint),
      total(parts),
      denominator.value(),
    )
    dividing_still_restores(paint, long, amounts, common.value(), pot, goal)
  }

  amounts
}

// Whether `paint` has the goal's share of the pot once the amounts are in it. That's
//   pot's share * pot's weight + its amount == goal's share * (pot's weight + all the amounts)
// with both sides multiplied by the three denominators.
pub spec fn restores(paint: PaintId, amounts: Amounts, pot: Candidate, goal: Goal) -> Bool {
  before = pot.weight * amounts.denominator.value()
  whole = pot.mixture.whole.value()
  (part_of(pot.mixture.parts, paint) * before + part_of(amounts.parts, paint) * whole)
      * goal.target.whole.value()
    == part_of(goal.target.parts, paint) * (before + total(amounts.parts)) * whole
}

// `is_enough` asks for no more than it has to: any amounts at all that meet the goal are enough. So
// the least that's enough is the least that could work.
pub proof fn whatever_works_is_enough(
  amounts: Amounts,
  added: Fraction,
  pot: Candidate,
  goal: Goal,
) {
  require added.numerator.value() == total(amounts.parts), added.denominator == amounts.denominator
  require final_weight(pot, added) >= goal.least * added.denominator.value()
  require every paint: PaintId { restores(paint, amounts, pot, goal) }
  claim is_enough(added, pot, goal)
}
