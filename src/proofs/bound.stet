// Why the base costs are a lower bound, whatever the weights are.
part of bound

// The sum of the source's first `count` margins, each times its weight.
spec fn weighted_margins(source: Source, weights: [Weight], count: Int) -> Int {
  if count <= 0 or count > weights.size { return 0 }
  weighted_margins(source, weights, count - 1) + weights[count - 1] * source.margin(count - 1)
}

spec fn is_bounded(source: Source, weights: [Weight]) -> Bool {
  source.margins.size == weights.size
    and (source.cost - source.base_cost) * full_weight
      >= weighted_margins(source, weights, weights.size)
}

spec fn taken_off(chosen: [Source], bags: [Int], weights: [Weight], count: Int) -> Int {
  split.weighted(bags, chosen.map(source => weighted_margins(source, weights, count)))
}

proof fn takes_off_zero_or_more(
  chosen: [Source],
  bags: [Int],
  weights: [Weight],
  total: Int,
  count: Int,
) {
  require split.fits(chosen, bags, total) and 0 <= count <= weights.size
  require chosen[0].margins.size == weights.size
  claim taken_off(chosen, bags, weights, count) >= 0

  if count > 0 {
    takes_off_zero_or_more(chosen, bags, weights, total, count - 1)
    prove taken_off(chosen, bags, weights, count)
      == taken_off(chosen, bags, weights, count - 1)
        + weights[count - 1] * split.total_margin(chosen, bags, count - 1)
  }
}

proof fn blend_is_bounded(chosen: [Source], bags: [Int], weights: [Weight], total: Int) {
  require split.fits(chosen, bags, total) and every source in chosen { is_bounded(source, weights) }
  claim split.total_base_cost(chosen, bags) <= split.total_cost(chosen, bags)

  takes_off_zero_or_more(chosen, bags, weights, total, weights.size)
  lost = chosen.map(source => (source.cost - source.base_cost) * full_weight)
  split.weighted_grows(
    bags,
    chosen.map(source => weighted_margins(source, weights, weights.size)),
    lost,
  )
}

proof fn all_are_bounded(sources: [Source], weights: [Weight], total: Int) {
  require every source in sources { is_bounded(source, weights) }
  claim are_lower_bounds(sources, total)

  prove every chosen: List<Source> {
    every bags: List<Int> {
      if (every source in chosen { sources.has(source) }) and split.fits(chosen, bags, total) {
        split.total_base_cost(chosen, bags) <= split.total_cost(chosen, bags)
      }
    }
  } by {
    blend_is_bounded(chosen, bags, weights, total)
  }
}
