// Picks the pot to start a retouch from, which is the one that needs the least added.
import server/http
import ./fraction { Fraction, at_most }
import ./grams { Held }
import ./mixture { Mixture }
import ./recipe { Goal, has_foreign_paint, is_enough }
import ./search { Candidate, Search }

// The least weight of the color that will do.
pub data LeastWeight is http.Query { min_grams: Held = 0 }

// A pot, and the weight of paint that it needs.
pub data Start { pot: Candidate, added: Fraction }

pub type RetouchSearch {
  pub readonly goal: Goal,
  pub readonly best: Start? = none,
  pub readonly seen: ProofOnly<List<Candidate>> = proof_only([]),
}
  // The best is one of the pots that were shown, and the goal can be made from it.
  claim if @best is some(start) {
    @seen.has(start.pot) and is_enough(start.added, start.pot, @goal)
  }

  // A pot that has any paint which the goal lacks is never offered.
  claim if @best is some(start) { not has_foreign_paint(start.pot, @goal) }

  // A pot is offered unless they all have such a paint.
  claim @best is not none or every pot in @seen { has_foreign_paint(pot, @goal) }

  // No pot would do with less.
  claim if @best is some(start) {
    every pot in @seen { needs_at_least(start.added, pot, @goal) }
  }

pub spec fn needs_at_least(least: Fraction, pot: Candidate, goal: Goal) -> Bool {
  every added: Fraction {
    if is_enough(added, pot, goal) { at_most(least, added) }
  }
}

pub RetouchSearch is Search<LeastWeight> {
  spec fn target(self) -> Mixture { @goal.target }
  spec fn is_for(self, wanted: LeastWeight) -> Bool { @goal.least == wanted.min_grams.units }
  spec fn shown(self) -> List<Candidate> { @seen }

  fn start(target: Mixture, wanted: LeastWeight) -> RetouchSearch {
    RetouchSearch { goal: Goal { target, least: wanted.min_grams.units } }
  }

  fn consider(edit self, pot: Candidate) {
    claim identical(@goal, old @goal) and identical(@seen, old @seen + [pot])

    if recipe.least_to_add(pot, @goal) is some(added) {
      start = Start { pot, added }
      if @best is some(best) {
        if start.beats(best) {
          prove every earlier in @seen { needs_at_least(start.added, earlier, @goal) }

          @best = start
        } else {
          proof lower_bound_still_holds(best.added, start.added, pot, @goal)
        }
      } else {
        prove every earlier in @seen { needs_at_least(start.added, earlier, @goal) } by {
          foreign_paint_rules_out_pot(start.added, earlier, @goal)
        }

        @best = start
      }
    }

    @seen = proof_only(@seen + [pot])
  }
}

// Of two pots that need the same, the fuller gives the painter more to work with.
fn Start.beats(self, other: Start) -> Bool {
  claim if result { at_most(@added, other.added) } else { at_most(other.added, @added) }

  order = @added.compare(other.added)
  order < 0 or (order == 0 and @pot.weight > other.pot.weight)
}

proof fn lower_bound_still_holds(lower: Fraction, bound: Fraction, pot: Candidate, goal: Goal) {
  require at_most(lower, bound), needs_at_least(bound, pot, goal)
  claim needs_at_least(lower, pot, goal)
}

proof fn foreign_paint_rules_out_pot(least: Fraction, pot: Candidate, goal: Goal) {
  require has_foreign_paint(pot, goal)
  claim needs_at_least(least, pot, goal)
}
