import ./swatches { mixture_of, pot_with }

// Returns the position of the pot that's picked, and how many steps it gives.
fn pick(pots: [[Int; 3]], target: [Int], steps: Int, step: Int = 1) -> (Int, Int)? {
  var search = BatchSearch { order: Order { target: mixture_of(target), steps, step } }
  for at, weights in pots {
    if weights.sum() > 0 { search.consider(pot_with(weights, id: at)) }
  }

  search.best.map(scoop => (Int(scoop.pot.pot_id), Int(scoop.steps)))
}

expect pick([], target: [1, 1, 0], steps: 10) is none
expect pick([[500, 500, 1]], target: [1, 1, 0], steps: 10) is none

// A scoop is limited by the batch, by one paint's ideal weight, or by what's in the pot.
expect pick([[50, 50, 0]], target: [1, 1, 0], steps: 10) == (0, 10)
expect pick([[75, 25, 0]], target: [1, 1, 0], steps: 10) == (0, 6)
expect pick([[7, 7, 0]], target: [1, 1, 0], steps: 10, step: 5) == (0, 2)
expect pick([[2, 2, 0]], target: [1, 1, 0], steps: 10, step: 5) is none
expect pick([[50, 0, 0]], target: [1, 99, 0], steps: 10) is none

// Pots tie if they give the same whole steps. The fuller then wins, and then the first.
expect pick([[29, 0, 0], [20, 10, 0], [0, 30, 0]], target: [1, 1, 0], steps: 2, step: 10) == (1, 1)

type Few = Int where 0 <= it <= 6

test "the search agrees with trying every scoop from every pot" (
  shelf: [[Few; 3]; 4],
  wanted: [Few; 3],
  size: Few,
  coarseness: Few,
) {
  target: [Int; 3] = [wanted[0], wanted[1], wanted[2]]
  if target.sum() == 0 { return }
  (steps, step) = (size + 1, coarseness + 1)
  var pots = List<[Int; 3]>()
  for held in shelf { pots.push([held[0], held[1], held[2]]) }

  var possible = List<(Int, Int)>()
  for at, held in pots {
    for taken in 1..=held.sum() / step {
      if [0, 1, 2].all(i => taken * held[i] * target.sum() <= steps * target[i] * held.sum()) {
        possible.push((at, taken))
      }
    }
  }

  expected = possible.min_by(((at, taken)) => (-taken, -pots[at].sum(), at))
  expect pick(pots, target, steps, step) == expected
}
