// Finds the blend that the cooperative can best spare for an order.
//
// Each bag has a cost, which is the quality that it gives away beyond the buyer's limits, plus a
// charge for being fresh. The cheapest blend wins, and of those that tie, one with the fewest lots.
import ./blend { Blend, Draw, Lot, Wanted }
import ./quality { Limits, Measure, Percent }
import ./split { Source, Split }

// A percentage point to spare costs as much as being this many days fresher.
const days_per_point = 10
const cost_per_day = 100 / days_per_point  // Costs are in hundredths of a point.

// One end of a buyer's range. If `is_demand`, flour that's further inside it is better flour.
data Limit { measure: Measure, value: Percent, is_max: Bool, is_demand: Bool }

fn Limit.margin(self, lot: Lot) -> Int {
  above = lot.results.of(@measure).units - @value.units
  if @is_max { -above } else { above }
}

// Drier, starchier and less fibrous flour is better, so of a range with two ends, that end is the
// demand. If the buyer gives only one end, it's the demand, whichever it is.
fn limits_set(limits: Limits) -> List<Limit> {
  var set = List<Limit>()
  for measure in Measure.all {
    range = limits.on(measure)
    (has_min, has_max) = (range.min > 0, range.max < 100)
    min_is_demand = has_min and (measure == :starch or not has_max)
    if has_min {
      set.push(Limit { measure, value: range.min, is_max: false, is_demand: min_is_demand })
    }

    if has_max {
      set.push(Limit { measure, value: range.max, is_max: true, is_demand: not min_is_demand })
    }
  }

  set
}

fn as_source(lot: Lot, limits: [Limit]) -> Source {
  spare = limits.sum(limit => if limit.is_demand { limit.margin(lot) } else { 0 })
  Source {
    margins: limits.map(limit => limit.margin(lot)),
    cost: spare + cost_per_day * lot.delivered_on.day_number(),
    bags_left: lot.bags_left,
  }
}

fn usable(lots: [Lot]) -> List<Lot> {
  lots.filter(lot => lot.bags_left > 0 and blend.safety(lot.checks) == :passed)
}

// `positions` says which sources the split is among.
data Choice { positions: List<Int>, split: Split }

// Tries every way to add later sources to `positions`, until there are `size` of them.
fn try_sets(sources: [Source], total: Int, positions: [Int], size: Int, edit best: Choice?) {
  if positions.size == size {
    to_beat = best.map(choice => choice.split.cost)
    if split.cheapest(positions.map(at => sources[at]), total, to_beat) is some(cheaper) {
      best = Choice { positions: copy positions, split: cheaper }
    }

    return
  }

  for next in (positions.last() else -1) + 1..sources.size {
    try_sets(sources, total, positions + [next], size, edit best)
  }
}

// Returns the best blend of these lots, whose ids have to differ, or none if no blend fills the
// order.
pub fn best_blend(wanted: Wanted, lots: [Lot]) -> Blend? {
  claim if result is some(found) { found.wanted == wanted }

  (stock, limits) = (usable(lots), limits_set(wanted.limits))
  sources = stock.map(lot => as_source(lot, limits))
  var best: Choice? = none
  for size in 1..=3 { try_sets(sources, wanted.bags, [], size, edit best) }

  choice = try best
  draws = List.filled_by(choice.positions.size, at => {
    Draw { lot: stock[choice.positions[at]], bags: choice.split.bags[at] }
  })

  Blend.of(wanted, draws.sorted_by(draw => draw.lot.id))
    else panic("the search proposed a blend that breaks a rule")
}
