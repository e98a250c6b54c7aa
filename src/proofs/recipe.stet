// The algebra behind recipe.stet's claims.
part of recipe

spec fn is_final_weight_for(size: Fraction, paint: PaintId, pot: Candidate, goal: Goal) -> Bool {
  size.numerator.value()
      == part_of(pot.mixture.parts, paint) * goal.target.whole.value() * pot.weight
    and size.denominator.value() == part_of(goal.target.parts, paint) * pot.mixture.whole.value()
}

spec fn is_size_after(size: Fraction, pot: Candidate, added: Fraction) -> Bool {
  size.numerator.value() == final_weight(pot, added)
    and size.denominator.value() == added.denominator.value()
}

// A final weight that has room for the strongest paint has room for them all.
proof fn more_weight_is_enough(
  key: PaintId,
  pot: Candidate,
  goal: Goal,
  for_shares: Fraction,
  size: Fraction,
  added: Fraction,
) {
  require every paint, _ in pot.mixture.parts { is_as_strong(key, paint, pot.mixture, goal.target) }
  require is_final_weight_for(for_shares, key, pot, goal), at_most(for_shares, size)
  require is_size_after(size, pot, added)
  require size.numerator.value() >= goal.least * size.denominator.value()
  claim is_enough(added, pot, goal)

  prove every paint, _ in pot.mixture.parts { has_room_for(paint, pot, goal, added) } by {
    weaker_paint_fits(
      part_of(pot.mixture.parts, paint),
      part_of(goal.target.parts, paint),
      part_of(pot.mixture.parts, key),
      part_of(goal.target.parts, key),
      pot.weight * goal.target.whole.value() * added.denominator.value(),
      pot.mixture.whole.value() * final_weight(pot, added),
    )
  }
}

proof fn weaker_paint_fits(
  held: Int,
  wanted: Int,
  key_held: Int,
  key_wanted: Int,
  pot: Int,
  room: Int,
) {
  require wanted >= 0, key_wanted > 0, pot >= 0
  require held * key_wanted <= key_held * wanted, key_held * pot <= key_wanted * room
  claim held * pot <= wanted * room
}

// Any final weight that's enough is as large as both bounds, and `size` is one of them.
proof fn less_weight_is_not_enough(
  key: PaintId,
  pot: Candidate,
  goal: Goal,
  for_shares: Fraction,
  size: Fraction,
  added: Fraction,
  other: Fraction,
) {
  require pot.mixture.parts.has(key), is_final_weight_for(for_shares, key, pot, goal)
  require size == for_shares
    or (size.numerator.value() == max(goal.least, pot.weight) and size.denominator.value() == 1)
  require is_size_after(size, pot, added), is_enough(other, pot, goal)
  claim at_most(added, other)

  prove has_room_for(key, pot, goal, other)
}

// A paint's amount is its share of the final weight, `size / unit`, less its share of the pot.
proof fn difference_restores(
  held: Int,
  pot_whole: Int,
  wanted: Int,
  goal_whole: Int,
  weight: Int,
  unit: Int,
  size: Int,
  amount: Int,
  all_amounts: Int,
  denominator: Int,
) {
  require amount == wanted * (pot_whole * size) - held * (goal_whole * unit * weight)
  require all_amounts == goal_whole * (pot_whole * size) - pot_whole * (goal_whole * unit * weight)
  require denominator == goal_whole * unit * pot_whole
  claim (held * (weight * denominator) + amount * pot_whole) * goal_whole
    == wanted * (weight * denominator + all_amounts) * pot_whole
}

proof fn dividing_keeps_ratio(
  a: Int,
  b: Int,
  short_a: Int,
  short_b: Int,
  divisor: Int,
  c: Int,
  d: Int,
) {
  require divisor > 0, short_a * divisor == a, short_b * divisor == b, a * d == c * b
  claim short_a * d == c * short_b
}

proof fn dividing_still_restores(
  paint: PaintId,
  long: Amounts,
  short: Amounts,
  divisor: Int,
  pot: Candidate,
  goal: Goal,
) {
  require divisor > 0, restores(paint, long, pot, goal)
  require part_of(short.parts, paint) * divisor == part_of(long.parts, paint)
  require total(short.parts) * divisor == total(long.parts)
  require short.denominator.value() * divisor == long.denominator.value()
  claim restores(paint, short, pot, goal)
}
