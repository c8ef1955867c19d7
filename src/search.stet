// Finds the blend that the cooperative can best spare for an order.
//
// Each bag has a cost, which is the quality that it has beyond what the buyer asked for, plus a
// charge for being fresh. The cheapest blend wins, and of those that tie, one with the fewest lots.
//
// Each usable lot becomes a source, and split.stet finds the cheapest way to share the bags among
// up to three. There are far too many such sets to try, so five shortcuts rule most of them out:
//
// - groups.stet sorts the sources into a tree. `Search.improve` picks a group for each place in the
//   blend, and halves them until they're single sources. It drops a pick if even the groups' ideal
//   sources can't meet the limits within a budget, which the best blend so far sets.
// - grain.stet finds the step between costs, so that the budget is a whole step below that blend.
// - bound.stet gives each source a base cost, which is held to the same budget. An ideal's own cost
//   is often too low to rule it out, since it has the margins of better flour for free.
// - gaps.stet drops a pick if whole bags from it can't land in a narrow range. It goes by the grain
//   of each group's margins.
// - grades.stet finds the sources that others with the same margins can replace. A pick is dropped
//   if one of its groups has only those.
//
// None of them drops a better blend, as proofs/branching.stet shows. But of blends that still tie,
// the first one found wins, so a change to the tree's order can change the answer.
part proofs/branching, proofs/sources

import ./blend { Blend, Draw, Lot, Wanted }
import ./bound
import ./gaps { Band }
import ./grades
import ./grain { Grid }
import ./groups { Tree }
import ./quality { Limits, Measure, Percent }
import ./ranking
import ./split { Source, Split }

// A percentage point to spare costs as much as being this many days fresher.
const days_per_point = 10
const cost_per_day = 100 / days_per_point  // Costs are in hundredths of a point.

// One end of a buyer's range. If `is_demand`, flour that's further inside it is better flour.
data Limit { measure: Measure, value: Percent, is_max: Bool, is_demand: Bool }

fn Limit.margin(self, lot: Lot) -> Int {
  above = lot.results.of(@measure).units - @value.units
  if @is_max { -above } else { above }
}

// Drier, starchier and less fibrous flour is better, so of a range with two ends, that end is the
// demand. If the buyer gives only one end, it's the demand, whichever it is.
//
// A range's two ends have to stay next to each other, since that's how `gaps.bands` finds it.
fn limits_set(limits: Limits) -> List<Limit> {
  claim result == all_limits(limits)

  var set = List<Limit>()
  for measure in Measure.all {
    range = limits.on(measure)
    (has_min, has_max) = (range.min > 0, range.max < 100)
    min_is_demand = has_min and (measure == :starch or not has_max)
    if has_min {
      set.push(Limit { measure, value: range.min, is_max: false, is_demand: min_is_demand })
    }

    if has_max {
      set.push(Limit { measure, value: range.max, is_max: true, is_demand: not min_is_demand })
    }
  }

  set
}

// Any flour meets these, so they only add to a bag's cost, and the search needn't test them.
const loosest_limits = [
  Limit { measure: :moisture, value: 100, is_max: true, is_demand: true },
  Limit { measure: :starch, value: 0, is_max: false, is_demand: true },
  Limit { measure: :fiber, value: 100, is_max: true, is_demand: true },
]

// The quality that a lot has to spare on the measures that the buyer left open.
fn open_spare(lot: Lot, limits: [Limit]) -> Int {
  loosest_limits.sum(loosest => {
    if limits.any(limit => limit.measure == loosest.measure) { 0 } else { loosest.margin(lot) }
  })
}

fn as_source(lot: Lot, limits: [Limit]) -> Source {
  claim stands_for(result, lot, limits)
  claim result.cost == cost_per_day * lot.delivered_on.day_number() + spare_by(lot, limits)

  spare = limits.sum(limit => if limit.is_demand { limit.margin(lot) } else { 0 })
  freshness = cost_per_day * lot.delivered_on.day_number()
  cost = freshness + spare + open_spare(lot, limits)
  Source {
    margins: limits.map(limit => limit.margin(lot)),
    cost,
    base_cost: cost,
    bags_left: lot.bags_left,
  }
}

fn usable(lots: [Lot]) -> List<Lot> {
  claim every lot in result {
    lots.has(lot) and lot.checks.has(:passed) and not lot.checks.has(:failed)
  }

  claim every lot in lots {
    if lot.bags_left > 0 and lot.checks.has(:passed) and not lot.checks.has(:failed) {
      result.has(lot)
    }
  }

  lots.filter(lot => lot.bags_left > 0 and blend.safety(lot.checks) == :passed)
}

// `positions` says which sources the split is among.
data Choice { positions: List<Int>, split: Split }

// A branch and bound search, which picks a group of sources for each place in the blend.
type Search {
  tree: Tree,
  total: Int,
  cost_grid: Grid,
  bands: List<Band>,
  has_needed: List<Bool>,  // For each group, whether the best blend may need one of its sources.
  is_needed: ProofOnly<List<Bool>>,
  sources: ProofOnly<List<Source>>,
}
  claim @tree.is_of(@sources) and groups.have_same_limits(@sources)
  claim bound.are_lower_bounds(@sources, @total)
  claim @cost_grid.has_all(@sources.map(source => source.cost))
  claim every band in @bands { band.is_of(@tree, @sources) }
  claim grades.are_enough(@is_needed, @sources, @total)
  claim @has_needed.size == @tree.groups.size and every at, group in @tree.groups {
    every leaf in group.start..group.end {
      if @tree.leaves.get(leaf) is some(position) and @is_needed.get(position) == true {
        @has_needed[at]
      }
    }
  }

fn Search.new(sources: [Source], total: Int) -> Search {
  proved require groups.have_same_limits(sources) and bound.are_lower_bounds(sources, total)
  claim result.sources == sources and result.total == total

  tree = groups.tree(sources)

  // Leaves further left are tried first, so this skips no blend that would have won a tie.
  is_needed = grades.needed(sources, tree.leaves, total)
  Search {
    has_needed: tree.groups.map(
      group => tree.leaves[group.start..group.end].any(at => is_needed[at])
    ),
    bands: gaps.bands(tree, sources),
    tree,
    total,
    cost_grid: Grid.of(sources.map(source => source.cost)),
    is_needed: proof_only(is_needed),
    sources: proof_only(sources),
  }
}

// Whether a source can be taken from each picked group, going from left to right. Only such picks
// are searched, so that each set of sources comes up once.
fn Search.is_in_order(self, picked: [Int]) -> Bool {
  proved require @are_groups(picked)
  claim every leaves: List<Int> {
    if @covers(picked, leaves) { result }
  }

  claim if result and @are_single(picked) { @covers(picked, @first_leaves(picked)) }

  var next = 0
  for place, at in picked {
    invariant every leaves: List<Int> {
      if @covers(picked, leaves) {
        next <= if place == 0 { 0 } else { leaves[place - 1] + 1 }
      }
    }

    invariant if @are_single(picked) and place > 0 {
      next == @end(picked[place - 1])
        and every done in 1..place { @start(picked[done - 1]) < @start(picked[done]) }
    }

    next = max(next, @tree.groups[at].start) + 1
    if next > @tree.groups[at].end { return false }
  }

  true
}

// Replaces `best` if a cheaper blend has one source from each picked group.
fn Search.improve(self, edit picked: [Int], edit best: Choice?) {
  proved require @are_groups(picked) and is_valid(best, @sources, @total)
  claim picked == old picked and is_valid(best, @sources, @total)
  claim is_improved(best, old best, picked.size)
  claim @is_searched(picked, best)

  // From grades.stet.
  if not picked.all(at => @has_needed[at]) { return }

  if not @is_in_order(picked) { return }

  // The ideals are from groups.stet, their base costs from bound.stet and the step from grain.stet.
  ideals = picked.map(at => @tree.groups[at].ideal)
  budget = best.map(choice => choice.split.cost - @cost_grid.least_difference())
  proof ideals_stand_in(self, picked, ideals, best, budget)
  if not split.may_fit(ideals, @total, budget) { return }

  largest = picked.find_max_by(at => @tree.groups[at].size()) else panic("a group is picked")
  whole = picked[largest]
  match @tree.groups[whole].contents {
    :halves(left, right) => {
      // From gaps.stet. For a few sources, this test would cost more than it saves.
      is_large = @tree.groups[whole].size() > 4
      if is_large and @bands.any(band => band.is_missed_by(picked, @total)) { return }

      picked[largest] = left

      // allow(may-not-terminate): each call halves one of the picked groups.
      @improve(edit picked, edit best)
      spec after_left = best
      picked[largest] = right
      @improve(edit picked, edit best)
      picked[largest] = whole
      proof halves_cover_whole(self, picked, largest, left, right, after_left, best)
    }
    :single(_) => if split.cheapest(ideals, @total, budget) is some(cheaper) {
      positions = picked.map(at => {
        :single(position) =
          @tree.groups[at].contents else panic("no group is larger than the largest")
        position
      })

      proof singles_are_sources(self, picked, positions, ideals)
      best = Choice { positions, split: cheaper }
    }
  }
}

fn cheapest_choice(sources: [Source], total: Int) -> Choice? {
  proved require groups.have_same_limits(sources) and bound.are_lower_bounds(sources, total)
  claim is_valid(result, sources, total) and is_best(result, sources, total, 3)

  search = Search(sources, total)
  var best: Choice? = none
  for size in 1..min(3, sources.size) + 1 {
    // Smaller blends come first, and only a cheaper one replaces them, so fewer lots win a tie.
    invariant is_valid(best, sources, total) and is_best(best, sources, total, size - 1)

    spec before = best
    var picked = List.filled(size, search.tree.groups.size - 1)
    search.improve(edit picked[..], edit best)
    proof best_of_one_more(search, picked, before, best)
  }

  proof no_choice_is_larger(best, sources, total)
  best
}

// `sources` has an item for each lot of `stock`.
fn cheapest_blend(wanted: Wanted, stock: [Lot], sources: [Source]) -> Blend? {
  proved require all_stand_for(sources, stock, wanted.limits)
  proved require bound.are_lower_bounds(sources, wanted.bags)
  claim if result is some(found) {
    found.wanted == wanted and blend.are_from(found.draws, stock)
  }

  claim every rival: List<Draw> {
    if blend.are_from(rival, stock) and blend.fills(rival, wanted) {
      result is some(found)
        and if have_true_costs(sources, stock, wanted.limits) {
          ranking.is_as_good(found.draws, rival, wanted.limits)
        }
    }
  }

  best = cheapest_choice(sources, wanted.bags)
  proof beats_every_blend(wanted, stock, sources, best)
  choice = try best
  draws = List.filled_by(choice.positions.size, at => {
    Draw { lot: stock[choice.positions[at]], bags: choice.split.bags[at] }
  })

  proof choice_is_blend(wanted, stock, sources, choice, draws)
  spec unsorted = draws
  sorted = draws.sorted_by(draw => draw.lot.id)
  proof sorting_is_ignored(wanted, stock, unsorted, sorted)

  // So the check can't turn an order away, unless two lots have one id.
  prove if stock.all_distinct(lot => lot.id) { blend.fills(sorted, wanted) }
  Blend.of(wanted, sorted) else panic("the search proposed a blend that breaks a rule")
}

// Returns the best blend of these lots, whose ids have to differ, or none if no blend fills the
// order.
pub fn best_blend(wanted: Wanted, lots: [Lot]) -> Blend? {
  claim if result is some(found) { found.wanted == wanted }
  claim if result is some(found) { ranking.is_best(found.draws, wanted, lots) }

  // An order is never turned away if some blend would fill it.
  claim (result is not none) == blend.can_fill(wanted, lots)

  (stock, limits) = (usable(lots), limits_set(wanted.limits))
  weights = limits.map(limit => bound.Weight(if limit.is_demand { bound.full_weight } else { 0 }))
  sources = bound.fitted(stock.map(lot => as_source(lot, limits)), wanted.bags, weights)
  prove every lot in stock {
    spare_by(lot, limits) == ranking.spare_in_bag(lot, wanted.limits)
  } by {
    spare_is_as_ranked(lot, wanted.limits)
  }

  prove have_true_costs(sources, stock, wanted.limits)
  cheapest_blend(wanted, stock, sources)
}

// Whether `best_blend` would find one. Every bag is free here, so the first blend ends the search.
pub fn has_blend(wanted: Wanted, lots: [Lot]) -> Bool {
  claim result == blend.can_fill(wanted, lots)

  (stock, limits) = (usable(lots), limits_set(wanted.limits))
  sources = stock.map(lot => Source { ..as_source(lot, limits), cost: 0, base_cost: 0 })
  cheapest_blend(wanted, stock, sources) is not none
}
