import ./batch_search { BatchSearch, BatchSize }
import ./grams { Grams }
import ./search { Search }
import ./swatches { mixture_of, pot_with }

// Plans a batch, in steps of one milligram, with the one pot that there may be.
fn plan(target: [Int], steps: Int, held: [Int] = []) -> (PossibleScoop?, TubeSteps) {
  var search =
    BatchSearch.start(mixture_of(target), BatchSize { grams: Grams.units(steps), step: 0.001 })
  if held.sum() > 0 { search.consider(pot_with(held)) }
  (search.best, to_add(search.order, search.best))
}

fn added(target: [Int], steps: Int, held: [Int] = []) -> List<Int> {
  plan(target, steps, held).1.values().map(amount => Int(amount))
}

expect added([1, 3], steps: 200) == [50, 150]
expect added([1, 3], steps: 200, held: [60, 230]) == [11, 0]
expect added([1, 3], steps: 200, held: [100, 300]) == [0, 0]

// The steps that are left go to the paints that lost most, and then to the lower ids.
expect added([1, 999], steps: 100) == [0, 100]
expect added([1, 2, 4], steps: 5) == [1, 1, 3]
expect added([1, 1, 1], steps: 10) == [4, 3, 3]
expect added([1, 1, 1], steps: 2) == [1, 1, 0]

test "a tie goes to the lower id, in whatever order the paints are listed" {
  parts = Map.of([3, 1, 2], id => (PaintId(id), nat(1)))
  expect round(Amounts { parts, denominator: nat(3) }, 1).values() == [0, 1, 0]
}

// The largest difference may be a paint that there's too much of, or too little.
expect off_by(mixture_of([1, 1, 1]), mixture_of([4, 3, 3])).exact_text() == "1/15"
expect off_by(mixture_of([1, 1, 1]), mixture_of([1, 1, 0])).exact_text() == "1/3"
expect off_by(mixture_of([1, 3]), mixture_of([2, 6])).exact_text() == "0"

type Few = Int where 0 <= it <= 40

test "a batch has its weight, each paint within a step of its ideal, and the color that's stated" (
  wanted: [Few; 4],
  in_pot: [Few; 4],
  size: Few,
) {
  (target, held) = (wanted.map(n => Int(n)), in_pot.map(n => Int(n)))
  if target.sum() == 0 { return }
  steps = size + 1
  (scoop, squeezes) = plan(target, steps, held)
  scooped = scoop?.steps else 0
  expect scooped + squeezes.values().sum() == steps

  // Each paint's weight in the batch, times `unit`.
  unit = max(held.sum(), 1)
  weights = [0, 1, 2, 3].map(i => scooped * held[i] + unit * (squeezes.get(PaintId(i)) else 0))
  for i, weight in weights {
    expect (weight * target.sum() - steps * target[i] * unit).abs() < unit * target.sum()
  }

  (made, expected) = (mix(scoop, squeezes), mixture_of(weights))
  expect made.parts.keys() == expected.parts.keys()
  for paint, _ in made.parts { expect made.share(paint).compare(expected.share(paint)) == 0 }
}
