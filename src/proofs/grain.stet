// Why every sum over a blend's bags is a whole number of steps from the others.
part of grain

spec fn divides(step: Int, n: Int) -> Bool {
  if step == 0 { n == 0 } else { n % step == 0 }
}

proof fn divides_multiples(fine: Int, coarse: Int, n: Int) {
  require fine >= 0 and coarse >= 0 and divides(fine, coarse) and divides(coarse, n)
  claim divides(fine, n)
}

proof fn multiples_are_apart(step: Int, low: Int, high: Int) {
  require step >= 1 and step * low < step * high
  claim step * low + step <= step * high
}

// How many steps the sum is from that of as many bags of `first`.
spec fn steps(step: Int, first: Int, chosen: [Int], bags: [Int]) -> Int {
  if step < 1 {
    0
  } else {
    split.weighted(bags, chosen.map(value => (value - first) / step))
  }
}

proof fn sum_is_in_steps(step: Int, values: [Int], chosen: [Int], bags: [Int]) {
  require is_grain(step, values) and is_sum_of(chosen, bags, values)
  claim values.size > 0
    and split.weighted(bags, chosen)
      == values[0] * bags.sum() + step * steps(step, values[0], chosen, bags)

  split.weighted_is_linear(
    bags,
    chosen,
    chosen.map(value => (value - values[0]) / step),
    values[0],
    step,
  )
}

proof fn sum_is_past_remainder(grid: Grid, chosen: [Int], bags: [Int]) {
  require grid.step > 0
    and grid.has_all(chosen)
    and 1 <= chosen.size <= 3
    and bags.size == chosen.size
  require split.weighted(bags, chosen) >= 0
  claim (grid.start * bags.sum()).floor_mod(grid.step) <= split.weighted(bags, chosen)

  sum_is_in_steps(grid.step, [grid.start] + chosen, chosen, bags)
}

// So a split that's cheaper than another is cheaper by at least the grain of the costs.
pub proof fn sums_are_apart(
  step: Int,
  values: [Int],
  low: [Int],
  low_bags: [Int],
  high: [Int],
  high_bags: [Int],
) {
  require is_grain(step, values)
    and is_sum_of(low, low_bags, values)
    and is_sum_of(high, high_bags, values)
  require low_bags.sum() == high_bags.sum()
  require split.weighted(low_bags, low) < split.weighted(high_bags, high)
  claim split.weighted(low_bags, low) + step <= split.weighted(high_bags, high)

  // Both sums are whole steps from the same start.
  sum_is_in_steps(step, values, high, high_bags)
  sum_is_in_steps(step, values, low, low_bags)
  multiples_are_apart(
    step,
    steps(step, values[0], low, low_bags),
    steps(step, values[0], high, high_bags),
  )
}

pub spec fn is_sum_of(chosen: [Int], bags: [Int], values: [Int]) -> Bool {
  1 <= chosen.size <= 3 and bags.size == chosen.size and every value in chosen { values.has(value) }
}
