// Weights, to the milligram. `units` is the number of milligrams.

pub type Grams = Decimal(3)

// What a pot may hold.
pub type Held = Grams where 0 <= it <= 100_000

// What may be moved at once.
pub type Portion = Grams where 0.001 <= it <= 100_000

pub type Milligrams = Int where it >= 0
