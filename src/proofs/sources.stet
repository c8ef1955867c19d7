// Why the splits that fit are just the blends that fill the order, and cost what those are ranked
// by.
part of search

// ## Limits and margins

spec fn limits_on(measure: Measure, limits: Limits) -> [Limit] {
  range = limits.on(measure)
  (has_min, has_max) = (range.min > 0, range.max < 100)
  min_is_demand = has_min and (measure == :starch or not has_max)
  low = Limit { measure, value: range.min, is_max: false, is_demand: min_is_demand }
  high = Limit { measure, value: range.max, is_max: true, is_demand: not min_is_demand }
  if has_min and has_max {
    [low, high]
  } else if has_min {
    [low]
  } else if has_max {
    [high]
  } else {
    []
  }
}

spec fn all_limits(limits: Limits) -> [Limit] {
  limits_on(:moisture, limits) + limits_on(:starch, limits) + limits_on(:fiber, limits)
}

spec fn demand_spare(lot: Lot, limits: [Limit]) -> Int {
  limits.sum(limit => if limit.is_demand { limit.margin(lot) } else { 0 })
}

spec fn is_limited(measure: Measure, limits: [Limit]) -> Bool {
  limits.any(limit => limit.measure == measure)
}

spec fn spare_if_open(measure: Measure, lot: Lot, limits: [Limit]) -> Int {
  value = lot.results.of(measure).units
  if is_limited(measure, limits) { 0 } else if measure == :starch { value } else { 10_000 - value }
}

spec fn spare_by(lot: Lot, limits: [Limit]) -> Int {
  demand_spare(lot, limits)
    + spare_if_open(:moisture, lot, limits)
    + spare_if_open(:starch, lot, limits)
    + spare_if_open(:fiber, lot, limits)
}

proof fn spare_on_measure(measure: Measure, lot: Lot, limits: Limits) {
  claim demand_spare(lot, limits_on(measure, limits))
      + spare_if_open(measure, lot, all_limits(limits))
    == ranking.spare_on(limits.on(measure), lot.results.of(measure), measure == :starch)
}

proof fn spare_is_as_ranked(lot: Lot, limits: Limits) {
  claim spare_by(lot, all_limits(limits)) == ranking.spare_in_bag(lot, limits)

  // Each measure counts by itself.
  spare_on_measure(:moisture, lot, limits)
  spare_on_measure(:starch, lot, limits)
  spare_on_measure(:fiber, lot, limits)
}

spec fn total_margin(limit: Limit, draws: [Draw]) -> Int {
  draws.sum(draw => draw.bags * limit.margin(draw.lot))
}

spec fn meets_all(limits: [Limit], draws: [Draw]) -> Bool {
  every limit in limits { total_margin(limit, draws) >= 0 }
}

spec fn total_of(measure: Measure, draws: [Draw]) -> Int {
  draws.sum(draw => draw.bags * draw.lot.results.of(measure).units)
}

spec fn is_within(measure: Measure, draws: [Draw], limits: Limits) -> Bool {
  blend.is_within(limits.on(measure), total_of(measure, draws), draws.sum(draw => draw.bags))
}

proof fn margins_add_up(limit: Limit, draws: [Draw]) {
  spec above = total_of(limit.measure, draws) - limit.value.units * draws.sum(draw => draw.bags)

  require draws.size <= 3

  claim total_margin(limit, draws) == if limit.is_max { -above } else { above }
}

proof fn margins_test_range(measure: Measure, draws: [Draw], limits: Limits) {
  require draws.size <= 3
  claim meets_all(limits_on(measure, limits), draws) == is_within(measure, draws, limits)

  set = limits_on(measure, limits)
  if set.size > 0 { margins_add_up(set[0], draws) }
}

proof fn margins_test_limits(draws: [Draw], limits: Limits) {
  require draws.size <= 3
  claim meets_all(all_limits(limits), draws)
    == (is_within(:moisture, draws, limits)
      and is_within(:starch, draws, limits)
      and is_within(:fiber, draws, limits))

  // Each measure's limits test just its own range.
  prove every measure: Measure {
    meets_all(limits_on(measure, limits), draws) == is_within(measure, draws, limits)
  } by {
    margins_test_range(measure, draws, limits)
  }
}

// ## Lots and sources

spec fn stands_for(source: Source, lot: Lot, limits: [Limit]) -> Bool {
  source.bags_left == lot.bags_left
    and source.margins.size == limits.size
    and every at, limit in limits { source.margins[at] == limit.margin(lot) }
}

spec fn all_stand_for(sources: [Source], stock: [Lot], limits: Limits) -> Bool {
  sources.size == stock.size and every at, lot in stock {
    stands_for(sources[at], lot, all_limits(limits))
      and lot.checks.has(:passed)
      and not lot.checks.has(:failed)
  }
}

spec fn have_true_costs(sources: [Source], stock: [Lot], limits: Limits) -> Bool {
  sources.size == stock.size and every at, lot in stock {
    sources[at].cost
      == cost_per_day * lot.delivered_on.day_number() + ranking.spare_in_bag(lot, limits)
  }
}

// Whether the draws take those bags from the lots at those positions.
spec fn are_drawn(draws: [Draw], stock: [Lot], positions: [Int], bags: [Int]) -> Bool {
  1 <= draws.size <= 3
    and positions.size == draws.size
    and bags.size == draws.size
    and every at, draw in draws {
      0 <= positions[at] < stock.size and draw.lot == stock[positions[at]] and draw.bags == bags[at]
    }
}

proof fn sums_agree(draws: [Draw], bags: [Int], values: [Int], per_bag: fn(Lot) -> Int) {
  require draws.size <= 3 and bags.size == draws.size and values.size == draws.size
  require every at, draw in draws { bags[at] == draw.bags and values[at] == per_bag(draw.lot) }
  claim split.weighted(bags, values) == draws.sum(draw => draw.bags * per_bag(draw.lot))
}

proof fn costs_agree(
  limits: Limits,
  stock: [Lot],
  sources: [Source],
  positions: [Int],
  bags: [Int],
  draws: [Draw],
) {
  require have_true_costs(sources, stock, limits) and are_drawn(draws, stock, positions, bags)
  claim split.total_cost(sources_at(sources, positions), bags) == ranking.cost(draws, limits)

  sums_agree(
    draws,
    bags,
    sources_at(sources, positions).map(source => source.cost),
    lot => cost_per_day * lot.delivered_on.day_number() + ranking.spare_in_bag(lot, limits),
  )
}

proof fn margins_agree(
  limits: Limits,
  stock: [Lot],
  sources: [Source],
  positions: [Int],
  bags: [Int],
  draws: [Draw],
) {
  spec chosen = sources_at(sources, positions)

  require all_stand_for(sources, stock, limits) and are_drawn(draws, stock, positions, bags)

  claim bags.sum() == draws.sum(draw => draw.bags)
  claim chosen[0].margins.size == all_limits(limits).size
  claim every at, limit in all_limits(limits) {
    split.total_margin(chosen, bags, at) == total_margin(limit, draws)
  } by {
    sums_agree(draws, bags, chosen.map(source => source.margin(at)), lot => limit.margin(lot))
  }
}

// ## From a blend to a choice, and back

spec fn beats_blend(best: Choice?, rival: [Draw], limits: Limits) -> Bool {
  cost = ranking.cost(rival, limits)
  best is some(choice)
    and (choice.split.cost < cost
      or (choice.split.cost == cost and choice.positions.size <= rival.size))
}

proof fn blend_is_rival(
  wanted: Wanted,
  stock: [Lot],
  sources: [Source],
  best: Choice?,
  rival: [Draw],
) {
  require all_stand_for(sources, stock, wanted.limits) and is_best(best, sources, wanted.bags, 3)
  require blend.are_from(rival, stock)
    and blend.fills(rival, wanted)
    and stock.size <= Int.max_value()
  claim best is not none
  claim if have_true_costs(sources, stock, wanted.limits) {
    beats_blend(best, rival, wanted.limits)
  }

  positions = rival.map(draw => Int(stock.find(draw.lot) else 0))
  bags = rival.map(draw => Int(draw.bags))
  margins_agree(wanted.limits, stock, sources, positions, bags, rival)
  margins_test_limits(rival, wanted.limits)
  prove meets_all(all_limits(wanted.limits), rival)
  prove is_rival(sources, wanted.bags, positions, bags)
  if have_true_costs(sources, stock, wanted.limits) {
    costs_agree(wanted.limits, stock, sources, positions, bags, rival)
  }
}

proof fn beats_every_blend(wanted: Wanted, stock: [Lot], sources: [Source], best: Choice?) {
  require all_stand_for(sources, stock, wanted.limits) and is_best(best, sources, wanted.bags, 3)
  require stock.size <= Int.max_value()
  claim every rival: List<Draw> {
    if blend.are_from(rival, stock) and blend.fills(rival, wanted) {
      best is not none
        and if have_true_costs(sources, stock, wanted.limits) {
          beats_blend(best, rival, wanted.limits)
        }
    }
  } by {
    blend_is_rival(wanted, stock, sources, best, rival)
  }
}

proof fn choice_is_blend(
  wanted: Wanted,
  stock: [Lot],
  sources: [Source],
  choice: Choice,
  draws: [Draw],
) {
  require all_stand_for(sources, stock, wanted.limits) and is_valid(choice, sources, wanted.bags)
  require are_drawn(draws, stock, choice.positions, choice.split.bags)
  claim blend.are_from(draws, stock)
  claim if stock.all_distinct(lot => lot.id) { blend.fills(draws, wanted) }
  claim if have_true_costs(sources, stock, wanted.limits) {
    choice.split.cost == ranking.cost(draws, wanted.limits)
  }

  margins_agree(wanted.limits, stock, sources, choice.positions, choice.split.bags, draws)
  margins_test_limits(draws, wanted.limits)
  prove meets_all(all_limits(wanted.limits), draws)
  if have_true_costs(sources, stock, wanted.limits) {
    costs_agree(wanted.limits, stock, sources, choice.positions, choice.split.bags, draws)
  }
}

proof fn sorting_is_ignored(wanted: Wanted, stock: [Lot], draws: [Draw], sorted: [Draw]) {
  require is_permutation(sorted, draws) and blend.are_from(draws, stock)
  claim blend.are_from(sorted, stock) and sorted.size == draws.size
  claim if blend.fills(draws, wanted) { blend.fills(sorted, wanted) }
  claim ranking.cost(sorted, wanted.limits) == ranking.cost(draws, wanted.limits)
}
