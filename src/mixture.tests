fn tube(id: Int) -> Mixture { Mixture.from_tube(PaintId(id)) }

fn shares(mixture: Mixture) -> List<Text> {
  [1, 2, 3].map(id => mixture.share(PaintId(id)).exact_text()).list()
}

expect shares(tube(2)) == ["0", "1", "0"]
expect shares(blend(tube(1), 10, tube(2), 20)) == ["1/3", "2/3", "0"]
expect shares(blend(blend(tube(1), 10, tube(2), 20), 6, tube(3), 1)) == ["2/7", "4/7", "1/7"]
expect blend(tube(1), 7, tube(1), 9) == tube(1)
expect Mixture.of(Parts()) is none
expect Mixture.of(Map.of_pairs([(PaintId(1), nat(1)), (PaintId(2), nat(0))])) is none

test "a paint that's halved 200 times is still there, exactly" {
  var mixture = tube(1)
  for _ in 0..200 { mixture = blend(mixture, 50, tube(2), 50) }
  expect shares(mixture)[0] == "1/{nat(2).pow(200)}"
}

test "pouring two pots back and forth lengthens the numbers slowly" {
  var left = tube(1), right = tube(2)
  for _ in 0..100 {
    left = blend(left, 100, right, 27)
    right = blend(right, 100, left, 27)
  }

  // Each of the 200 blends may add the 7 bits of its total weight.
  expect right.whole.bit_length() <= 200 * 7
}

type Weight = Int where 1 <= it <= 1_000_000

test "the order of additions doesn't matter" (a: Weight, b: Weight, c: Weight) {
  forward = blend(blend(tube(1), a, tube(2), b), a + b, tube(3), c)
  backward = blend(tube(1), a, blend(tube(3), c, tube(2), b), b + c)
  expect forward == backward
  expect shares(forward)[0] == Fraction(nat(a), nat(a + b + c)).exact_text()
}
