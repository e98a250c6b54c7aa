// Exact fractions of any size. A share's denominator gains digits with every top-up, so it outgrows
// an Int within a few.
import big { Nat }

// It's never negative, and needn't be in lowest terms.
pub type Fraction { pub readonly numerator: Nat, pub readonly denominator: Nat }
  claim @denominator.value() > 0

pub fn Fraction.new(take numerator: Nat, take denominator: Nat) -> Fraction {
  require not denominator.is_zero()
  claim result.numerator == numerator and result.denominator == denominator

  Fraction { numerator, denominator }
}

pub spec fn at_most(a: Fraction, b: Fraction) -> Bool {
  a.numerator.value() * b.denominator.value() <= b.numerator.value() * a.denominator.value()
}

// Returns -1, 0 or 1, as this is less than, equal to or greater than `other`.
pub fn Fraction.compare(self, other: Fraction) -> Int {
  claim (result <= 0) == at_most(self, other) and (result >= 0) == at_most(other, self)

  @numerator.mul(other.denominator).compare(other.numerator.mul(@denominator))
}

// Returns the whole number in this, which has to fit an Int, and the numerator of what's left.
pub fn Fraction.split(self) -> (Int, Nat) {
  claim result.0 >= 0 and result.1.value() < @denominator.value()
  claim result.0 * @denominator.value() + result.1.value() == @numerator.value()

  division = @numerator.div_rem(@denominator) else panic("a denominator isn't zero")
  whole = division.quotient.to_integer().to_int() else panic("the whole number fits an Int")
  (whole, division.remainder)
}

// If a/b <= c/d and c/d <= e/f, then a/b <= e/f.
pub proof fn order_is_transitive(a: Int, b: Int, c: Int, d: Int, e: Int, f: Int) {
  require b >= 0, d > 0, f >= 0, a * d <= c * b, c * f <= e * d
  claim a * f <= e * b
}

// Whether `text` is a whole number or a fraction, in decimal, that equals
// `numerator / denominator`.
pub spec fn spells(text: Str, numerator: Int, denominator: Int) -> Bool {
  any written: Fraction {
    is_digits_of(text, written)
      and written.numerator.value() * denominator == numerator * written.denominator.value()
  }
}

spec fn is_digits_of(text: Str, written: Fraction) -> Bool {
  (top, bottom) = (written.numerator.value(), written.denominator.value())
  text.bytes == if bottom == 1 { decimal(top) } else { decimal(top) + ['/'] + decimal(bottom) }
}

// Returns the fraction in lowest terms, as "2/3", or as "2" if it's whole.
pub fn Fraction.exact_text(self) -> Text {
  claim spells(result, @numerator.value(), @denominator.value())

  common = @numerator.gcd(@denominator)
  lowest = Fraction(divide_exactly(@numerator, common), divide_exactly(@denominator, common))
  text = if lowest.denominator == nat(1) {
    "{lowest.numerator}"
  } else {
    "{lowest.numerator}/{lowest.denominator}"
  }

  prove is_digits_of(text, lowest)
  prove lowest.numerator.value() * @denominator.value()
    == @numerator.value() * lowest.denominator.value()
  text
}

// Whether `text` has three decimal places, and is within half of the last of
// `numerator / denominator`.
pub spec fn approximates(text: Str, numerator: Int, denominator: Int) -> Bool {
  any thousandths: Nat {
    is_to_three_places(text, thousandths.value())
      and -denominator < 2 * (thousandths.value() * denominator - 1000 * numerator) <= denominator
  }
}

spec fn is_to_three_places(text: Str, thousandths: Int) -> Bool {
  text.bytes
    == decimal(thousandths / 1000)
      + ['.']
      + decimal(thousandths % 1000 / 100)
      + decimal(thousandths % 100 / 10)
      + decimal(thousandths % 10)
}

// Returns the nearest number with three decimal places, as "0.667". A half is rounded up.
pub fn Fraction.rounded_text(self) -> Text {
  claim approximates(result, @numerator.value(), @denominator.value())

  rounded = @numerator.mul(nat(2000)).add(@denominator).div_rem(@denominator.mul(nat(2)))
    else panic("a denominator isn't zero")
  split = rounded.quotient.div_rem(nat(1000)) else panic("1000 isn't zero")
  places = split.remainder.to_u64() else panic("a remainder is under 1000")
  text = "{split.quotient}.{places / 100}{places % 100 / 10}{places % 10}"
  prove is_to_three_places(text, rounded.quotient.value())
  text
}

pub fn Fraction.percent_text(self) -> Text {
  Fraction(@numerator.mul(nat(100)), @denominator).rounded_text()
}

pub fn nat(n: Int) -> Nat {
  require n >= 0
  claim result.value() == n

  Nat.from_u64(u64(n))
}

// The library's gcd isn't proved, so this checks that nothing is left over.
pub fn divide_exactly(dividend: Nat, divisor: Nat) -> Nat {
  claim divisor.value() > 0 and result.value() * divisor.value() == dividend.value()

  division = dividend.div_rem(divisor) else panic("a common divisor isn't zero")
  if not division.remainder.is_zero() { panic("a common divisor leaves no remainder") }
  division.quotient
}

expect Fraction(nat(14), nat(4)).split() == (3, nat(2))

expect Fraction(nat(6), nat(9)).exact_text() == "2/3"
expect Fraction(nat(6), nat(3)).exact_text() == "2"
expect Fraction(nat(0), nat(3)).exact_text() == "0"

expect Fraction(nat(2), nat(3)).rounded_text() == "0.667"
expect Fraction(nat(1), nat(2000)).rounded_text() == "0.001"
expect Fraction(nat(1), nat(2001)).rounded_text() == "0.000"
expect Fraction(nat(25), nat(2)).rounded_text() == "12.500"
