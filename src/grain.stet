// Whole bags can only make sums that are a certain step apart, which is called the grain. It's
// above 1 if the lab reports round numbers, and the search would take long to find that out lot by
// lot.
part proofs/grain

import ./blend { Draw, Lot, Wanted }
import ./quality { Measure }
import ./split

pub spec fn is_grain(step: Int, values: [Int]) -> Bool {
  step >= 1 and every value in values { (value - values[0]) % step == 0 }
}

// Sums of equally many of these values differ by a multiple of the result.
pub fn of(values: [Int]) -> Int {
  claim is_grain(result, values)

  var step = 0
  for at, value in values {
    finer = step.gcd(value - values[0])
    prove every seen in values[..at] { divides(finer, seen - values[0]) } by {
      divides_multiples(finer, step, seen - values[0])
    }

    step = finer
  }

  max(step, 1)
}

// Whether the range is so narrow that it lies between two averages that whole bags can make.
pub fn is_too_narrow(wanted: Wanted, stock: [Lot], measure: Measure) -> Bool {
  claim every draws: List<Draw> {
    if blend.are_from(draws, stock) and blend.fills(draws, wanted) { not result }
  }

  (range, values) = (wanted.limits.on(measure), stock.map(lot => lot.results.of(measure).units))
  first = values.first() else return false
  step = of(values)
  step_up = ((first - range.min.units) * wanted.bags).floor_mod(step)
  prove every draws: List<Draw> {
    if blend.are_from(draws, stock) and blend.fills(draws, wanted) {
      step_up <= (range.max.units - range.min.units) * wanted.bags
    }
  } by {
    range_holds_a_sum(wanted, stock, measure, step, draws)
  }

  step_up > (range.max.units - range.min.units) * wanted.bags
}

// So a split that's cheaper than another is cheaper by at least the grain of the costs.
pub proof fn sums_are_apart(
  step: Int,
  values: [Int],
  low: [Int],
  low_bags: [Int],
  high: [Int],
  high_bags: [Int],
) {
  require is_grain(step, values)
    and is_sum_of(low, low_bags, values)
    and is_sum_of(high, high_bags, values)
  require low_bags.sum() == high_bags.sum()
  require split.weighted(low_bags, low) < split.weighted(high_bags, high)
  claim split.weighted(low_bags, low) + step <= split.weighted(high_bags, high)

  // Both sums are whole steps from the same start.
  sum_is_in_steps(step, values, high, high_bags)
  sum_is_in_steps(step, values, low, low_bags)
  multiples_are_apart(
    step,
    steps(step, values[0], low, low_bags),
    steps(step, values[0], high, high_bags),
  )
}

pub spec fn is_sum_of(chosen: [Int], bags: [Int], values: [Int]) -> Bool {
  1 <= chosen.size <= 3 and bags.size == chosen.size and every value in chosen { values.has(value) }
}
