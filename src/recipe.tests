import ./swatches { mixture_of, pot_with }

// Returns what to add of each paint, and then in all, as in "0 + 5 = 5".
fn recipe_for(held: [Int], target: [Int], least: Milligrams = 0) -> Text {
  (pot, goal) = (pot_with(held), Goal { target: mixture_of(target), least })
  added = least_to_add(pot, goal) else return "impossible"
  amounts = amounts_to_add(pot, goal, added)

  var texts = List<Text>()
  for paint in 0..target.size {
    part = amounts.parts.get(PaintId(paint)) else Nat.zero()
    texts.push(Fraction(part, amounts.denominator).exact_text())
  }

  "{texts.join(" + ")} = {added.exact_text()}"
}

expect recipe_for(held: [10, 20], target: [1, 2]) == "0 + 0 = 0"
expect recipe_for(held: [10, 15], target: [1, 2]) == "0 + 5 = 5"
expect recipe_for(held: [10, 25], target: [1, 2]) == "5/2 + 0 = 5/2"
expect recipe_for(held: [0, 10], target: [1, 3, 2]) == "10/3 + 0 + 20/3 = 10"
expect recipe_for(held: [10, 20], target: [1, 2], least: 60) == "10 + 20 = 30"
expect recipe_for(held: [10, 15], target: [1, 2], least: 29) == "0 + 5 = 5"
expect recipe_for(held: [1_000_000, 2_000_000, 1], target: [1, 2]) == "impossible"
