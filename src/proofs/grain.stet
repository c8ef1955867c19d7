// Why every sum over a blend's bags is a whole number of steps from the others.
part of grain

spec fn divides(step: Int, n: Int) -> Bool {
  if step == 0 { n == 0 } else { n % step == 0 }
}

proof fn divides_multiples(fine: Int, coarse: Int, n: Int) {
  require fine >= 0 and coarse >= 0 and divides(fine, coarse) and divides(coarse, n)
  claim divides(fine, n)
}

proof fn multiples_are_apart(step: Int, low: Int, high: Int) {
  require step >= 1 and step * low < step * high
  claim step * low + step <= step * high
}

spec fn Grid.has_split(self, chosen: [Int], bags: [Int]) -> Bool {
  1 <= chosen.size <= 3 and bags.size == chosen.size and @has_all(chosen)
}

spec fn Grid.steps_to(self, value: Int) -> Int {
  if @step == 0 { 0 } else { (value - @start) / @step }
}

// How many steps the sum is from that of as many bags at the grid's start.
spec fn Grid.steps_to_sum(self, chosen: [Int], bags: [Int]) -> Int {
  split.weighted(bags, chosen.map(value => @steps_to(value)))
}

proof fn sum_is_in_steps(grid: Grid, chosen: [Int], bags: [Int]) {
  require grid.has_split(chosen, bags)
  claim split.weighted(bags, chosen)
    == grid.start * bags.sum() + grid.step * grid.steps_to_sum(chosen, bags)

  steps = chosen.map(value => grid.steps_to(value))
  split.weighted_is_linear(bags, chosen, steps, grid.start, grid.step)
}

proof fn sum_is_past_remainder(grid: Grid, chosen: [Int], bags: [Int]) {
  require grid.step > 0 and grid.has_split(chosen, bags) and split.weighted(bags, chosen) >= 0
  claim (grid.start * bags.sum()).floor_mod(grid.step) <= split.weighted(bags, chosen)

  sum_is_in_steps(grid, chosen, bags)
}

// So a split that's cheaper than another is cheaper by at least the grain of the costs.
pub proof fn sums_are_apart(
  grid: Grid,
  low: [Int],
  low_bags: [Int],
  high: [Int],
  high_bags: [Int],
) {
  require grid.has_split(low, low_bags) and grid.has_split(high, high_bags)
  require low_bags.sum() == high_bags.sum()
  require split.weighted(low_bags, low) < split.weighted(high_bags, high)
  claim split.weighted(low_bags, low) + grid.least_difference() <= split.weighted(high_bags, high)

  // Both sums are whole steps from the same start.
  sum_is_in_steps(grid, high, high_bags)
  sum_is_in_steps(grid, low, low_bags)
  multiples_are_apart(
    grid.step,
    grid.steps_to_sum(low, low_bags),
    grid.steps_to_sum(high, high_bags),
  )
}
