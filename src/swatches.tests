// Mixtures and pots for tests, written as a list of the weights of paints 0, 1, 2 and so on.
import ./fraction { nat }
import ./ids { PaintId, PotId }
import ./mixture { Mixture, Parts }
import ./search { Candidate }

pub fn mixture_of(weights: [Int]) -> Mixture {
  var parts = Parts()
  for paint, weight in weights {
    if weight > 0 { parts[PaintId(paint)] = nat(weight) }
  }

  Mixture.of(parts) else panic("a test's mixture has paint in it")
}

pub fn pot_with(weights: [Int], id: Int = 0) -> Candidate {
  Candidate { pot_id: PotId(id), weight: weights.sum(), mixture: mixture_of(weights) }
}
