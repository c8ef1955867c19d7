// Why the points of `polygon` are just the splits that fit, and what the search needs to know of
// splits and their sums.
part of split

// The split that a point stands for.
spec fn bags_at(size: Int, total: Int, x: Int, y: Int) -> [Int] {
  if size == 1 { [total] } else if size == 2 { [x, total - x] } else { [x, y, total - x - y] }
}

spec fn is_sum(line: Linear, values: [Int], total: Int) -> Bool {
  every x: Int {
    every y: Int {
      plane.value(line, x, y) == weighted(bags_at(values.size, total, x, y), values)
    }
  }
}

// Whether the sides stand for the budget, the first `limits` limits and the first `drawn` sources.
spec fn describes(
  sides: [Linear],
  sources: [Source],
  total: Int,
  budget: Int?,
  limits: Int,
  drawn: Int,
) -> Bool {
  1 <= sources.size <= 3 and drawn <= sources.size and every x: Int {
    every y: Int {
      bags = bags_at(sources.size, total, x, y)
      plane.is_inside(sides, x, y)
        == (is_affordable(sources, bags, budget)
          and (every limit in 0..limits { total_margin(sources, bags, limit) >= 0 })
          and every at in 0..drawn { 1 <= bags[at] <= sources[at].bags_left })
    }
  }
}

proof fn adds_limit(
  sides: [Linear],
  side: Linear,
  sources: [Source],
  total: Int,
  budget: Int?,
  limit: Int,
) {
  require limit >= 0 and describes(sides, sources, total, budget, limit, 0)
  require is_sum(side, sources.map(source => source.margin(limit)), total)
  claim describes(sides + [side], sources, total, budget, limit + 1, 0)
}

proof fn has_point(sources: [Source], bags: [Int], total: Int) {
  require fits(sources, bags, total)
  claim bags == bags_at(sources.size, total, bags[0], bags.get(1) else 1)
  claim 1 <= bags[0] <= total and 1 <= (bags.get(1) else 1) <= total
}

pub proof fn weighted_grows(bags: [Int], low: [Int], high: [Int]) {
  require low.size == high.size and every at in 0..low.size { low[at] <= high[at] }
  require every count in bags { count >= 0 }
  claim weighted(bags, low) <= weighted(bags, high)
}

pub proof fn weighted_is_linear(
  bags: [Int],
  values: [Int],
  parts: [Int],
  offset: Int,
  factor: Int,
) {
  require bags.size <= 3 and values.size == bags.size and parts.size == bags.size
  require every at in 0..bags.size { values[at] == offset + factor * parts[at] }
  claim weighted(bags, values) == offset * bags.sum() + factor * weighted(bags, parts)
}

// The list with the item at `at` and the next one swapped.
pub spec fn swapped<T: Exact>(items: [T], at: Int) -> [T] {
  if at < 0 or at + 1 >= items.size { return items }
  items.with_item_at(at, items[at + 1]).with_item_at(at + 1, items[at])
}

proof fn swap_keeps_sum(bags: [Int], values: [Int], moved: [Int], at: Int) {
  require values.size == bags.size
    and 0 <= at
    and at + 1 < bags.size <= 3
    and moved == swapped(values, at)
  claim weighted(swapped(bags, at), moved) == weighted(bags, values)
}

pub proof fn swap_is_ignored(sources: [Source], bags: [Int], total: Int, at: Int) {
  require fits(sources, bags, total) and 0 <= at and at + 1 < sources.size
  require every source in sources { source.margins.size == sources[0].margins.size }
  claim fits(swapped(sources, at), swapped(bags, at), total)
  claim total_cost(swapped(sources, at), swapped(bags, at)) == total_cost(sources, bags)

  moved = swapped(sources, at)
  swap_keeps_sum(bags, sources.map(source => source.cost), moved.map(source => source.cost), at)
}

// If no split of some sources will do, no split of worse ones will.
pub proof fn better_sources_fit(
  better: [Source],
  worse: [Source],
  bags: [Int],
  total: Int,
  budget: Int?,
) {
  require better.size == worse.size
  require every at in 0..worse.size { better[at].is_as_good_as(worse[at]) }
  require fits(worse, bags, total) and is_affordable(worse, bags, budget)
  claim fits(better, bags, total) and is_affordable(better, bags, budget)
  claim total_cost(better, bags) <= total_cost(worse, bags)
}
