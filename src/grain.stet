// If values lie on a grid, whole bags of them can only make sums that are whole steps apart. The
// step is called their grain. It's above 1 if the lab reports round numbers, and the search would
// take long to find that out lot by lot.
part proofs/grain

import ./split

// The numbers that are a whole number of steps from `start`. If the step is 0, that's just `start`.
pub data Grid { start: Int, step: Int } where step >= 0

pub spec fn Grid.has(self, value: Int) -> Bool { divides(@step, value - @start) }

pub spec fn Grid.has_all(self, values: [Int]) -> Bool {
  every value in values { @has(value) }
}

// The coarsest grid that has all of these values.
pub fn Grid.of(values: [Int]) -> Grid {
  claim result.has_all(values)

  start = values.first() else return Grid { start: 0, step: 0 }
  var step = 0
  for value in values { step = step.gcd(value - start) }

  Grid { start, step }
}

// If two sums of equally many bags on this grid differ, they differ by at least this.
pub fn Grid.least_difference(self) -> Int { max(@step, 1) }

pub fn Grid.merged_with(self, other: Grid) -> Grid {
  claim every value: Int {
    if @has(value) or other.has(value) { result.has(value) }
  }

  shared_step = @step.gcd(other.step)
  step = shared_step.gcd(other.start - @start)
  proof divides_multiples(step, shared_step, @step)
  proof divides_multiples(step, shared_step, other.step)

  Grid { start: @start, step }
}

// If `total` bags of values on this grid add up to zero or more, they add up to at least this.
pub fn Grid.least_sum(self, total: Int) -> Int {
  claim every chosen: List<Int> {
    every bags: List<Int> {
      if 1 <= chosen.size <= 3
          and bags.size == chosen.size
          and bags.sum() == total
          and @has_all(chosen)
          and split.weighted(bags, chosen) >= 0 {
        result <= split.weighted(bags, chosen)
      }
    }
  } by {
    if @step > 0 { sum_is_past_remainder(self, chosen, bags) }
  }

  if @step == 0 { 0 } else { (@start * total).floor_mod(@step) }
}
