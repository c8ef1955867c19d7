// Fits the sources' base costs to an order, so that the search rules out more blends unseen.
//
// A blend that meets a limit has margins that add up to zero or more. So it costs at least its base
// costs, whatever weight each margin is taken off with, and the weights only affect speed. They
// matter where measures go together. If starchier lots are also drier, then a point of margin on
// starch costs more than a point, since it brings moisture to spare too.
part proofs/bound

import ./split { Source }

pub type Weight = Int where it >= 0
pub const full_weight = 256  // This takes a margin off once.

// If no blend meets the limits, the bound would rise forever.
const max_rounds = 24

// It's rounded down, so that it's still a lower bound.
fn base_cost(source: Source, weights: [Weight]) -> Int {
  claim (source.cost - result) * full_weight >= weighted_margins(source, weights, weights.size)

  var weighted = 0
  for at, weight in weights { weighted += weight * source.margins[at] }

  source.cost - weighted.ceil_div(full_weight)
}

// The least that the base costs of `total` bags add up to, from any number of sources.
fn lower_bound(sources: [Source], total: Int, weights: [Weight]) -> Int {
  var offers = sources.map(source => (base_cost(source, weights), source.bags_left))
  offers.sort_by_int(((cost, _)) => cost)
  var sum = 0, needed = total
  for (cost, bags_left) in offers {
    bags = min(needed, bags_left)
    sum += bags * cost
    needed -= bags
  }

  sum
}

// Moves one weight at a time while that raises the lower bound, in ever smaller steps.
fn improve(edit weights: List<Weight>, sources: [Source], total: Int) {
  claim weights.size == old weights.size

  var highest = lower_bound(sources, total, weights), step = full_weight
  for _ in 0..max_rounds {
    before = highest
    for at in 0..weights.size {
      for change in [step, -step] {
        var tried = weights
        tried[at] = Weight.of(weights[at] + change) else continue
        reached = lower_bound(sources, total, tried)
        if reached > highest {
          highest = reached
          weights = tried
        }
      }
    }

    if highest == before { step /= 2 }
    if step == 0 { return }
  }
}

// Whether every blend of these sources that meets the limits costs at least its base costs.
pub spec fn are_lower_bounds(sources: [Source], total: Int) -> Bool {
  every chosen: List<Source> {
    every bags: List<Int> {
      if (every source in chosen { sources.has(source) }) and split.fits(chosen, bags, total) {
        split.total_base_cost(chosen, bags) <= split.total_cost(chosen, bags)
      }
    }
  }
}

// Returns the sources with new base costs. `weights` has a first guess for each limit.
pub fn fitted(sources: [Source], total: Int, take weights: List<Weight>) -> List<Source> {
  proved require every source in sources { source.margins.size == weights.size }
  claim are_lower_bounds(result, total)
  claim result.size == sources.size
  claim every at, source in result {
    source == Source { ..sources[at], base_cost: source.base_cost }
  }

  improve(edit weights, sources, total)
  bounded = sources.map(source => Source { ..source, base_cost: base_cost(source, weights) })
  proof all_are_bounded(bounded, weights, total)
  bounded
}
