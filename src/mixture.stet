// A color, as exact shares of tube paints.
import big { Nat }
import ./fraction { Fraction, divide_exactly, nat }
import ./ids { PaintId }

pub type Parts = Map<PaintId, Nat>

// How much of each paint, in any one unit, as `parts` over a denominator. Some may be zero.
pub data Amounts { parts: Parts, denominator: Nat }

// So many parts of each paint, out of `whole`. No method changes one, and a top-up makes another.
pub type Mixture { pub readonly parts: Parts, pub readonly whole: Nat }
  // The shares add up to one.
  claim @whole.value() > 0 and total(@parts) == @whole.value()
  // Only the paints that are in it are listed.
  claim all_positive(@parts)

pub spec fn total(parts: Parts) -> Int { parts.values().sum(part => part.value()) }

pub spec fn all_positive(parts: Parts) -> Bool {
  every _, part in parts { part.value() > 0 }
}

pub spec fn part_of(parts: Parts, paint: PaintId) -> Int {
  claim result >= 0

  if parts.get(paint) is some(part) { part.value() } else { 0 }
}

// Returns none if there are no parts, or if one of them is zero.
pub fn Mixture.of(take parts: Parts) -> Mixture? {
  claim (result is not none) == (not parts.is_empty() and all_positive(parts))
  claim if result is some(mixture) { identical(mixture.parts, parts) }

  var whole = Nat.zero()
  for _, part in parts {
    if part.is_zero() { return none }
    whole = whole.add(part)
  }

  if whole.is_zero() { return none }
  Mixture { parts, whole }
}

pub fn Mixture.from_tube(paint: PaintId) -> Mixture {
  claim every other: PaintId {
    part_of(result.parts, other) == if other == paint { result.whole.value() } else { 0 }
  }

  var parts = Parts()
  parts[paint] = nat(1)
  Mixture { parts, whole: nat(1) }
}

pub fn Mixture.part(self, paint: PaintId) -> Nat {
  claim result.value() == part_of(@parts, paint)

  @parts.get(paint) else Nat.zero()
}

pub fn Mixture.share(self, paint: PaintId) -> Fraction {
  claim result.numerator.value() == part_of(@parts, paint) and result.denominator == @whole

  Fraction(@part(paint), @whole)
}

// Whether `mixed` has as much of `paint` as went in with `a` and `b`, by weight. That's
//   mixed's share * (a_weight + b_weight) == a's share * a_weight + b's share * b_weight
// with both sides multiplied by the three wholes.
pub spec fn conserves(
  paint: PaintId,
  mixed: Mixture,
  a: Mixture,
  a_weight: Int,
  b: Mixture,
  b_weight: Int,
) -> Bool {
  from_a = part_of(a.parts, paint) * (b.whole.value() * a_weight)
  from_b = part_of(b.parts, paint) * (a.whole.value() * b_weight)
  part_of(mixed.parts, paint) * (a.whole.value() * b.whole.value() * (a_weight + b_weight))
    == (from_a + from_b) * mixed.whole.value()
}

// Stirs two mixtures together. Their weights may be in any one unit.
pub fn blend(a: Mixture, a_weight: Int, b: Mixture, b_weight: Int) -> Mixture {
  require a_weight > 0, b_weight > 0
  claim every paint: PaintId { conserves(paint, result, a, a_weight, b, b_weight) }

  // A trace of a paint is never lost, however often it's diluted, and none appears.
  claim every paint: PaintId {
    result.parts.has(paint) == (a.parts.has(paint) or b.parts.has(paint))
  }

  var parts = Parts()
  add_scaled(edit parts, a.parts, b.whole.mul(nat(a_weight)))
  add_scaled(edit parts, b.parts, a.whole.mul(nat(b_weight)))

  // Without this, the numbers would double in length whenever two related pots were mixed.
  common = common_divisor(parts, Nat.zero())
  mixed = Mixture.of(divide_all(parts, common)) else panic("a blend has paint in it")

  spec sum = a.whole.value() * b.whole.value() * (a_weight + b_weight)
  prove every paint: PaintId { conserves(paint, mixed, a, a_weight, b, b_weight) } by {
    dividing_keeps_shares(
      part_of(parts, paint),
      sum,
      part_of(mixed.parts, paint),
      mixed.whole.value(),
      common.value(),
    )
  }

  mixed
}

proof fn dividing_keeps_shares(part: Int, whole: Int, new_part: Int, new_whole: Int, divisor: Int) {
  require new_part * divisor == part, new_whole * divisor == whole
  claim new_part * whole == part * new_whole
}

pub fn add_scaled(edit parts: Parts, added: Parts, factor: Nat) {
  claim total(parts) == total(old parts) + total(added) * factor.value()
  claim every paint: PaintId {
    part_of(parts, paint) == part_of(old parts, paint) + part_of(added, paint) * factor.value()
  }

  claim every paint: PaintId {
    parts.has(paint) == ((old parts).has(paint) or added.has(paint))
  }

  for paint, part in added {
    before = parts.get(paint) else Nat.zero()
    parts[paint] = before.add(part.mul(factor))
  }
}

pub fn subtract_scaled(edit parts: Parts, removed: Parts, factor: Nat) {
  // No part would go below zero.
  proved require every paint, part in removed {
    part.value() * factor.value() <= part_of(parts, paint)
  }

  claim total(parts) == total(old parts) - total(removed) * factor.value()
  claim every paint: PaintId {
    part_of(parts, paint) == part_of(old parts, paint) - part_of(removed, paint) * factor.value()
  }

  claim every paint, _ in old parts { parts.has(paint) }

  for paint, part in removed {
    before = parts.get(paint) else Nat.zero()
    parts[paint] = before.checked_sub(part.mul(factor)) else panic("there's enough of each paint")
  }
}

// Returns the greatest number that divides `other` and all of the parts.
pub fn common_divisor(parts: Parts, other: Nat) -> Nat {
  var common = copy other
  for _, part in parts { common = common.gcd(part) }
  common
}

pub fn divide_all(parts: Parts, divisor: Nat) -> Parts {
  claim total(result) * divisor.value() == total(parts)
  claim every paint: PaintId {
    part_of(result, paint) * divisor.value() == part_of(parts, paint)
  }

  claim every paint: PaintId { result.has(paint) == parts.has(paint) }

  var divided = Parts()
  for paint, part in parts { divided[paint] = divide_exactly(part, divisor) }
  divided
}
