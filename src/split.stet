// Shares an order's bags among one, two or three lots at the least cost.
import ./plane { Linear, Span }

// What each bag of a lot brings to a blend.
pub data Source {
  // For each limit, how far the lot is on the right side of it, or negative if it's on the wrong
  // side. A blend meets the limit if its bags' margins add up to zero or more.
  margins: List<Int>,
  cost: Int,
  // The cost less the margins, as bound.stet weights them. A blend that meets the limits costs at
  // least the sum of these, which rules out fresh lots early.
  base_cost: Int,
  bags_left: Int,
}

pub fn Source.best_of_both(self, other: Source) -> Source {
  Source {
    margins: List.filled_by(@margins.size, at => max(@margins[at], other.margins[at])),
    cost: min(@cost, other.cost),
    base_cost: min(@base_cost, other.base_cost),
    bags_left: max(@bags_left, other.bags_left),
  }
}

// `bags` has a count for each source, which is at least 1.
pub data Split { bags: List<Int>, cost: Int }

// Returns a sum over a blend's bags as a function of a point. The first source gives x bags, the
// second of three gives y, and the last gives the rest.
inline fn summed(sources: [Source], total: Int, per_bag: fn(Int) -> Int) -> Linear {
  last = per_bag(sources.size - 1)
  Linear {
    per_x: per_bag(0) - last,
    per_y: if sources.size == 3 { per_bag(1) - last } else { 0 },
    constant: last * total,
  }
}

fn bags_from(sources: [Source], total: Int, source: Int) -> Linear {
  summed(sources, total, at => if at == source { 1 } else { 0 })
}

fn cost_of(sources: [Source], total: Int) -> Linear {
  summed(sources, total, at => sources[at].cost)
}

// The splits that meet every limit, draw what the lots have and cost at most `budget`.
fn polygon(sources: [Source], total: Int, budget: Int?) -> List<Linear> {
  var sides = List<Linear>()
  if budget is some(cost) {
    sides.push(cost_of(sources, total).at_most(cost))
    sides.push(summed(sources, total, at => sources[at].base_cost).at_most(cost))
  }

  for limit in 0..sources[0].margins.size {
    sides.push(summed(sources, total, at => sources[at].margins[limit]))
  }

  for at, source in sources {
    bags = bags_from(sources, total, at)
    sides.push(bags.at_least(1))
    sides.push(bags.at_most(source.bags_left))
  }

  sides
}

// A quick test, which is only false if `cheapest` would find nothing.
pub fn may_fit(sources: [Source], total: Int, budget: Int?) -> Bool {
  require 1 <= sources.size <= 3

  not plane.shadow(polygon(sources, total, budget), Span { low: 1, high: total }).is_empty()
}

// Returns the cheapest way to take `total` bags from the sources, if it costs at most `budget`.
pub fn cheapest(sources: [Source], total: Int, budget: Int?) -> Split? {
  require 1 <= sources.size <= 3

  span = Span { low: 1, high: total }
  cost = cost_of(sources, total)
  point = try plane.cheapest(polygon(sources, total, budget), span, span, cost)
  Split {
    bags: List.filled_by(sources.size, at => bags_from(sources, total, at).at(point.x, point.y)),
    cost: cost.at(point.x, point.y),
  }
}
