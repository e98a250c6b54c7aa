// Makes a batch up to its weight with tube paint, in whole steps of the scale, and works out what
// color that really gives. Amounts here are in steps.
import big { Nat }
import ./batch_search { Order, PossibleScoop, Steps, can_give, steps_in }
import ./fraction { Fraction, nat }
import ./ids { PaintId }
import ./mixture { Amounts, Mixture, Parts, part_of, total }

// How much of each of the target's paints to add. Some may be zero.
pub type TubeSteps = Map<PaintId, Steps>

pub spec fn steps_of(squeezes: TubeSteps, paint: PaintId) -> Int { squeezes.get(paint) else 0 }

// The denominator of a scoop's paints.
pub spec fn unit_of(scoop: PossibleScoop?) -> Int {
  if scoop is some(taken) { taken.pot.mixture.whole.value() } else { 1 }
}

// How much of `paint` a scoop has, times its unit.
pub spec fn scooped_of(scoop: PossibleScoop?, paint: PaintId) -> Int {
  if scoop is some(taken) { part_of(taken.pot.mixture.parts, paint) * taken.steps } else { 0 }
}

// Whether a batch has less than a step more or less than the ideal weight of `paint`. That's
//   -1 < what's scooped + what's added - target's share * order's steps < 1
// with each side multiplied by the target's whole and the scoop's unit.
pub spec fn is_near_ideal(paint: PaintId, order: Order, scoop: PossibleScoop?, added: Int) -> Bool {
  (whole, unit) = (order.target.whole.value(), unit_of(scoop))
  ideal = part_of(order.target.parts, paint) * unit * order.steps
  -(whole * unit) < scooped_of(scoop, paint) * whole + added * (whole * unit) - ideal < whole * unit
}

pub fn to_add(order: Order, scoop: PossibleScoop?) -> TubeSteps {
  proved require if scoop is some(taken) { can_give(taken.pot, taken.steps, order) }
  claim steps_in(scoop) + result.values().sum() == order.steps
  claim every paint: PaintId { is_near_ideal(paint, order, scoop, steps_of(result, paint)) }
  claim every paint, _ in order.target.parts { result.has(paint) }

  scooped = paints_in(scoop)
  var lacking = Parts()
  mixture.add_scaled(edit lacking, order.target.parts, scooped.denominator.mul(nat(order.steps)))
  prove every paint, part in scooped.parts {
    part.value() * order.target.whole.value() <= part_of(lacking, paint)
  } by {
    prove part.value() == scooped_of(scoop, paint)
    scoop_fits(paint, order, scoop)
  }

  mixture.subtract_scaled(edit lacking, scooped.parts, order.target.whole)

  amounts = Amounts { parts: lacking, denominator: order.target.whole.mul(scooped.denominator) }

  round(amounts, order.steps - (scoop?.steps else 0))
}

proof fn scoop_fits(paint: PaintId, order: Order, scoop: PossibleScoop?) {
  require if scoop is some(taken) { can_give(taken.pot, taken.steps, order) }
  claim scooped_of(scoop, paint) * order.target.whole.value()
    <= part_of(order.target.parts, paint) * (unit_of(scoop) * order.steps)
}

fn paints_in(scoop: PossibleScoop?) -> Amounts {
  claim result.denominator.value() == unit_of(scoop)
  claim total(result.parts) == steps_in(scoop) * unit_of(scoop)
  claim every paint: PaintId { part_of(result.parts, paint) == scooped_of(scoop, paint) }

  var parts = Parts()
  taken = scoop else return Amounts { parts, denominator: nat(1) }
  mixture.add_scaled(edit parts, taken.pot.mixture.parts, nat(taken.steps))
  Amounts { parts, denominator: taken.pot.mixture.whole }
}

// Rounds amounts that add up to `steps`, so that they still do. Each is rounded down, and the steps
// that are left go one each to the paints that lost most.
fn round(amounts: Amounts, steps: Steps) -> TubeSteps {
  proved require amounts.denominator.value() > 0
  proved require total(amounts.parts) == steps * amounts.denominator.value()
  claim result.values().sum() == steps and every paint, _ in amounts.parts { result.has(paint) }
  claim every paint: PaintId {
    (steps_of(result, paint) * amounts.denominator.value() - part_of(amounts.parts, paint)).abs()
      < amounts.denominator.value()
  }

  spec unit = amounts.denominator.value()
  var (rounded, lost) = round_down(amounts)
  var left = steps - rounded.values().sum()
  while left > 0 {
    // Each paint lost less than a step, so there's always one that hasn't been rounded up yet.
    invariant left >= 0 and total(lost) >= left * unit and rounded.values().sum() + left == steps
    invariant every other: PaintId {
      (part_of(lost, other) < unit)
        and if part_of(lost, other) > 0 {
          steps_of(rounded, other) * unit + part_of(lost, other) == part_of(amounts.parts, other)
        } else {
          0 <= steps_of(rounded, other) * unit - part_of(amounts.parts, other) < unit
        }
    }

    paint = largest(lost)
    prove total(lost) > 0
    prove part_of(lost, paint) > 0
    rounded[paint] += 1
    lost[paint] = Nat.zero()
    left -= 1
  }

  rounded
}

// Returns the whole steps in each amount, and the numerator of the rest.
fn round_down(amounts: Amounts) -> (TubeSteps, Parts) {
  proved require amounts.denominator.value() > 0
  claim result.0.values().sum() * amounts.denominator.value() + total(result.1)
    == total(amounts.parts)
  claim every paint: PaintId {
    part_of(result.1, paint) < amounts.denominator.value()
      and steps_of(result.0, paint) * amounts.denominator.value() + part_of(result.1, paint)
        == part_of(amounts.parts, paint)
  }

  claim every paint, _ in amounts.parts { result.0.has(paint) }

  var rounded = TubeSteps(), lost = Parts()
  for paint, part in amounts.parts {
    invariant rounded.values().sum() * amounts.denominator.value()
        + total(lost)
        + _rest.entry_list().sum(entry => entry.value.value())
      == total(amounts.parts)
    invariant every other, _ in _rest { not rounded.has(other) and not lost.has(other) }
    invariant every other: PaintId {
      _rest.has(other)
        or steps_of(rounded, other) * amounts.denominator.value() + part_of(lost, other)
          == part_of(amounts.parts, other)
    }

    (whole, rest) = Fraction(copy part, copy amounts.denominator).split()
    rounded[paint] = whole
    lost[paint] = rest
  }

  (rounded, lost)
}

// A tie goes to the lower id.
fn largest(parts: Parts) -> PaintId {
  claim parts.has(result) and every _, part in parts { part.value() <= part_of(parts, result) }

  paints = parts.keys()
  var most = paints[0]
  for paint in paints {
    order = parts[paint].compare(parts[most])
    if order > 0 or (order == 0 and paint < most) { most = paint }
  }

  most
}

// Whether a mixture has just the paint that a scoop and squeezes do.
pub spec fn is_mixed_from(made: Mixture, scoop: PossibleScoop?, squeezes: TubeSteps) -> Bool {
  every paint: PaintId {
    part_of(made.parts, paint)
      == scooped_of(scoop, paint) + unit_of(scoop) * steps_of(squeezes, paint)
  }
}

// Returns the mixture that a scoop and squeezes make, with its paints in the order of `squeezes`.
pub fn mix(scoop: PossibleScoop?, squeezes: TubeSteps) -> Mixture {
  proved require if scoop is some(taken) {
    every paint, _ in taken.pot.mixture.parts { squeezes.has(paint) }
  }

  claim is_mixed_from(result, scoop, squeezes)

  scooped = paints_in(scoop)
  var parts = Parts()
  for paint, steps in squeezes {
    part = scooped.denominator.mul(nat(steps)).add(scooped.parts.get(paint) else Nat.zero())
    if not part.is_zero() { parts[paint] = part }
  }

  Mixture.of(parts) else panic("a batch has paint in it")
}

// Returns the largest difference between the share of one of `target`'s paints there and in `made`.
pub fn off_by(target: Mixture, made: Mixture) -> Fraction {
  var most = Nat.zero()
  for paint, part in target.parts {
    (wanted, got) = (part.mul(made.whole), made.part(paint).mul(target.whole))
    gap = wanted.to_integer().sub(got.to_integer()).magnitude
    if gap.compare(most) > 0 { most = gap }
  }

  Fraction(most, target.whole.mul(made.whole))
}
