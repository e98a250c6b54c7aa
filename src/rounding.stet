// Makes a batch up to its weight with tube paint, in whole steps of the scale, and works out what
// color that really gives. Amounts here are in steps.
import big { Nat }
import ./fraction { Fraction, nat }
import ./ids { PaintId }
import ./mixture { Mixture, Parts }
import ./recipe { Amounts }
import ./scoops { Order, Scoop, Steps }

// How much of each of the color's paints to add. Some may be zero.
pub type Squeezes = Map<PaintId, Steps>

pub fn to_add(order: Order, scoop: Scoop?) -> Squeezes {
  scooped = paints_in(scoop)
  var lacking = Parts()
  mixture.add_scaled(edit lacking, order.color.parts, scooped.denominator.mul(nat(order.steps)))
  mixture.subtract_scaled(edit lacking, scooped.parts, order.color.whole)

  amounts = Amounts { parts: lacking, denominator: order.color.whole.mul(scooped.denominator) }
  round(amounts, order.steps - (scoop?.steps else 0))
}

fn paints_in(scoop: Scoop?) -> Amounts {
  var parts = Parts()
  taken = scoop else return Amounts { parts, denominator: nat(1) }
  mixture.add_scaled(edit parts, taken.pot.mixture.parts, nat(taken.steps))
  Amounts { parts, denominator: taken.pot.mixture.whole }
}

// Rounds amounts that add up to `steps`, so that they still do. Each is rounded down, and the steps
// that are left go one each to the paints that lost most.
fn round(amounts: Amounts, steps: Steps) -> Squeezes {
  var rounded = Squeezes(), lost = Parts(), left = steps
  for paint, part in amounts.parts {
    (whole, rest) = Fraction(copy part, copy amounts.denominator).split()
    rounded[paint] = whole
    lost[paint] = rest
    left -= whole
  }

  while left > 0 {
    paint = largest(lost)
    rounded[paint] += 1
    lost[paint] = Nat.zero()
    left -= 1
  }

  rounded
}

// A tie goes to the lower id.
fn largest(parts: Parts) -> PaintId {
  paints = parts.keys()
  var most = paints[0]
  for paint in paints {
    order = parts[paint].compare(parts[most])
    if order > 0 or (order == 0 and paint < most) { most = paint }
  }

  most
}

// Returns the mixture that a scoop and squeezes make. Its paints are in the order of `squeezes`,
// which has to list all of the scoop's.
pub fn mix(scoop: Scoop?, squeezes: Squeezes) -> Mixture {
  scooped = paints_in(scoop)
  var parts = Parts()
  for paint, steps in squeezes {
    part = scooped.denominator.mul(nat(steps)).add(scooped.parts.get(paint) else Nat.zero())
    if not part.is_zero() { parts[paint] = part }
  }

  Mixture.of(parts) else panic("a batch has paint in it")
}

// Returns the largest difference between the share of one of `color`'s paints there and in `made`.
pub fn off_by(color: Mixture, made: Mixture) -> Fraction {
  var most = Nat.zero()
  for paint, part in color.parts {
    (wanted, got) = (part.mul(made.whole), made.part(paint).mul(color.whole))
    gap = wanted.to_integer().sub(got.to_integer()).magnitude
    if gap.compare(most) > 0 { most = gap }
  }

  Fraction(most, color.whole.mul(made.whole))
}
