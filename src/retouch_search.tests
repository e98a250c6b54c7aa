import ./fraction { nat }
import ./swatches { mixture_of, pot_with }

fn best_of(pots: [[Int; 3]], target: [Int], least: Int = 0) -> Start? {
  var search = RetouchSearch { goal: Goal { target: mixture_of(target), least } }
  for at, weights in pots {
    if weights.sum() > 0 { search.consider(pot_with(weights, id: at)) }
  }

  search.best
}

// Returns the position of the pot that's picked.
fn pick(pots: [[Int; 3]], target: [Int], least: Int = 0) -> Int? {
  best_of(pots, target, least).map(start => Int(start.pot.pot_id))
}

expect pick([], target: [1, 1, 0]) is none
expect pick([[500, 500, 1]], target: [1, 1, 0]) is none
expect pick([[500, 500, 1], [900, 0, 0]], target: [1, 1, 0]) == 1

// It's the weight to add that counts, and not how near the color is.
expect pick([[100, 90, 0], [4, 0, 0]], target: [1, 1, 0]) == 1
expect pick([[100, 90, 0], [4, 0, 0]], target: [1, 1, 0], least: 50) == 0

// A tie goes to the fuller pot, and then to the first.
expect pick([[5, 5, 0], [9, 9, 0], [9, 9, 0]], target: [1, 1, 0]) == 1

type Few = Int where 0 <= it <= 4
type Least = Int where 0 <= it <= 30

// Tries ever larger final weights, in twelfths of a milligram, until one has room for all that's in
// the pot. Twelfths are fine enough, since no part of the target is above 4.
fn twelfths_to_add(held: [Int; 3], target: [Int; 3], least: Int) -> Int? {
  for added in 0..=12 * 48 {
    size = 12 * held.sum() + added
    if size >= 12 * least
        and [0, 1, 2].all(paint => 12 * held[paint] * target.sum() <= size * target[paint]) {
      return added
    }
  }

  none
}

test "the search agrees with trying every amount in every pot" (
  shelf: [[Few; 3]; 4],
  wanted: [Few; 3],
  least: Least,
) {
  target: [Int; 3] = [wanted[0], wanted[1], wanted[2]]
  if target.sum() == 0 { return }
  var pots = List<[Int; 3]>()
  for held in shelf { pots.push([held[0], held[1], held[2]]) }

  fewest = pots
    .filter(held => held.sum() > 0)
    .filter_map(held => twelfths_to_add(held, target, least))
    .min()
  expected = fewest.map(twelfths => Fraction(nat(twelfths), nat(12)).exact_text())
  expect best_of(pots, target, least).map(start => start.added.exact_text()) == expected
}
