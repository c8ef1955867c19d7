// Shares an order's bags among one, two or three lots at the least cost.
part proofs/split

import ./plane { Linear, Span }

// What each bag of a lot brings to a blend.
pub data Source {
  // For each limit, how far the lot is on the right side of it, or negative if it's on the wrong
  // side. A blend meets the limit if its bags' margins add up to zero or more.
  margins: List<Int>,
  cost: Int,
  // The cost less the margins, as bound.stet weights them. A blend that meets the limits costs at
  // least the sum of these, which rules out fresh lots early.
  base_cost: Int,
  bags_left: Int,
}

pub spec fn Source.is_as_good_as(self, other: Source) -> Bool {
  @margins.size == other.margins.size
    and (every limit in 0..@margins.size { @margins[limit] >= other.margins[limit] })
    and @cost <= other.cost
    and @base_cost <= other.base_cost
    and @bags_left >= other.bags_left
}

pub fn Source.best_of_both(self, other: Source) -> Source {
  proved require @margins.size == other.margins.size
  claim result.is_as_good_as(self) and result.is_as_good_as(other)

  Source {
    margins: List.filled_by(@margins.size, at => max(@margins[at], other.margins[at])),
    cost: min(@cost, other.cost),
    base_cost: min(@base_cost, other.base_cost),
    bags_left: max(@bags_left, other.bags_left),
  }
}

// `bags` has a count for each source, which is at least 1.
pub data Split { bags: List<Int>, cost: Int }

// The sum of a value over a split's bags, where `values` has one for each source.
pub spec fn weighted(bags: [Int], values: [Int]) -> Int {
  term(bags, values, 0) + term(bags, values, 1) + term(bags, values, 2)
}

spec fn term(bags: [Int], values: [Int], at: Int) -> Int {
  if 0 <= at < min(bags.size, values.size) { bags[at] * values[at] } else { 0 }
}

pub spec fn Source.margin(self, limit: Int) -> Int { @margins.get(limit) else 0 }

pub spec fn total_cost(sources: [Source], bags: [Int]) -> Int {
  weighted(bags, sources.map(source => source.cost))
}

pub spec fn total_base_cost(sources: [Source], bags: [Int]) -> Int {
  weighted(bags, sources.map(source => source.base_cost))
}

pub spec fn total_margin(sources: [Source], bags: [Int], limit: Int) -> Int {
  weighted(bags, sources.map(source => source.margin(limit)))
}

// Whether these bags make up `total`, are there to be drawn, and meet every limit.
pub spec fn fits(sources: [Source], bags: [Int], total: Int) -> Bool {
  1 <= sources.size <= 3
    and bags.size == sources.size
    and bags.sum() == total
    and (every at in 0..sources.size { 1 <= bags[at] <= sources[at].bags_left })
    and every limit in 0..sources[0].margins.size { total_margin(sources, bags, limit) >= 0 }
}

pub spec fn is_affordable(sources: [Source], bags: [Int], budget: Int?) -> Bool {
  if budget is some(most) {
    total_cost(sources, bags) <= most and total_base_cost(sources, bags) <= most
  }
}

// Returns a sum over a blend's bags as a function of a point. The first source gives x bags, the
// second of three gives y, and the last gives the rest.
inline fn summed(sources: [Source], total: Int, per_bag: fn(Int) -> Int) -> Linear {
  last = per_bag(sources.size - 1)
  Linear {
    per_x: per_bag(0) - last,
    per_y: if sources.size == 3 { per_bag(1) - last } else { 0 },
    constant: last * total,
  }
}

fn bags_from(sources: [Source], total: Int, source: Int) -> Linear {
  proved require 0 <= source < sources.size <= 3
  claim every x: Int {
    every y: Int {
      plane.value(result, x, y) == bags_at(sources.size, total, x, y)[source]
    }
  }

  summed(sources, total, at => if at == source { 1 } else { 0 })
}

fn cost_of(sources: [Source], total: Int) -> Linear {
  proved require 1 <= sources.size <= 3
  claim is_sum(result, sources.map(source => source.cost), total)

  summed(sources, total, at => sources[at].cost)
}

// The splits that meet every limit, draw what the lots have and cost at most `budget`.
fn polygon(sources: [Source], total: Int, budget: Int?) -> List<Linear> {
  proved require 1 <= sources.size <= 3
  claim describes(result, sources, total, budget, sources[0].margins.size, sources.size)

  var sides = List<Linear>()
  if budget is some(cost) {
    sides.push(cost_of(sources, total).at_most(cost))
    sides.push(summed(sources, total, at => sources[at].base_cost).at_most(cost))
  }

  for limit in 0..sources[0].margins.size {
    invariant describes(sides, sources, total, budget, limit, 0)

    side = summed(sources, total, at => sources[at].margins[limit])
    proof adds_limit(sides, side, sources, total, budget, limit)
    sides.push(side)
  }

  for at, source in sources {
    invariant describes(sides, sources, total, budget, sources[0].margins.size, at)

    bags = bags_from(sources, total, at)
    sides.push(bags.at_least(1))
    sides.push(bags.at_most(source.bags_left))
  }

  sides
}

// A quick test, which is only false if `cheapest` would find nothing.
pub fn may_fit(sources: [Source], total: Int, budget: Int?) -> Bool {
  require 1 <= sources.size <= 3
  claim every bags: List<Int> {
    if fits(sources, bags, total) and is_affordable(sources, bags, budget) { result }
  } by {
    has_point(sources, bags, total)
  }

  not plane.shadow(polygon(sources, total, budget), Span { low: 1, high: total }).is_empty()
}

// Returns the cheapest way to take `total` bags from the sources, if it costs at most `budget`.
pub fn cheapest(sources: [Source], total: Int, budget: Int?) -> Split? {
  require 1 <= sources.size <= 3
  claim if result is some(best) {
    fits(sources, best.bags, total)
      and is_affordable(sources, best.bags, budget)
      and best.cost == total_cost(sources, best.bags)
  }

  claim every bags: List<Int> {
    if fits(sources, bags, total) and is_affordable(sources, bags, budget) {
      result is some(best) and best.cost <= total_cost(sources, bags)
    }
  } by {
    has_point(sources, bags, total)
  }

  span = Span { low: 1, high: total }
  cost = cost_of(sources, total)
  point = try plane.cheapest(polygon(sources, total, budget), span, span, cost)
  Split {
    bags: List.filled_by(sources.size, at => bags_from(sources, total, at).at(point.x, point.y)),
    cost: cost.at(point.x, point.y),
  }
}
