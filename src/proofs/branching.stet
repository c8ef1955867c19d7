// Why the branch and bound search misses nothing.
part of search

// No split fits this, so it stands for a position that's out of range.
spec fn no_source() -> Source { Source { margins: [], cost: 0, base_cost: 0, bags_left: 0 } }

spec fn sources_at(sources: [Source], positions: [Int]) -> [Source] {
  positions.map(at => sources.get(at) else no_source())
}

spec fn all_differ(positions: [Int]) -> Bool {
  every j in 0..positions.size {
    every i in 0..j { positions[i] != positions[j] }
  }
}

spec fn is_valid(best: Choice?, sources: [Source], total: Int) -> Bool {
  if best is some(choice) {
    chosen = sources_at(sources, choice.positions)
    all_differ(choice.positions)
      and split.fits(chosen, choice.split.bags, total)
      and choice.split.cost == split.total_cost(chosen, choice.split.bags)
  }
}

spec fn costs_at_most(best: Choice?, cost: Int) -> Bool {
  best is some(choice) and choice.split.cost <= cost
}

// Whether it's the same choice, or a cheaper one of `size` sources.
spec fn is_improved(now: Choice?, was: Choice?, size: Int) -> Bool {
  now == was
    or (now is some(choice)
      and choice.positions.size == size
      and not costs_at_most(was, choice.split.cost))
}

spec fn Search.are_groups(self, picked: [Int]) -> Bool {
  1 <= picked.size <= 3 and every at in picked { 0 <= at < @tree.groups.size }
}

spec fn Search.start(self, at: Int) -> Int {
  if @tree.groups.get(at) is some(group) { group.start } else { 0 }
}

spec fn Search.end(self, at: Int) -> Int {
  if @tree.groups.get(at) is some(group) { group.end } else { 0 }
}

spec fn Search.are_single(self, picked: [Int]) -> Bool {
  every at in picked { @end(at) == @start(at) + 1 }
}

spec fn Search.first_leaves(self, picked: [Int]) -> [Int] { picked.map(at => @start(at)) }

// Whether there's a leaf from each picked group, going from left to right.
spec fn Search.covers(self, picked: [Int], leaves: [Int]) -> Bool {
  leaves.size == picked.size
    and (every at in 0..picked.size { @start(picked[at]) <= leaves[at] < @end(picked[at]) })
    and every at in 1..leaves.size { leaves[at - 1] < leaves[at] }
}

spec fn Search.positions(self, leaves: [Int]) -> [Int] {
  leaves.map(leaf => @tree.leaves.get(leaf) else -1)
}

spec fn Search.at_leaves(self, leaves: [Int]) -> [Source] {
  sources_at(@sources, @positions(leaves))
}

spec fn Search.are_needed(self, positions: [Int]) -> Bool {
  every at in positions { @is_needed.get(at) == true }
}

spec fn Search.is_beaten(self, picked: [Int], best: Choice?, leaves: [Int], bags: [Int]) -> Bool {
  @covers(picked, leaves)
    and @are_needed(@positions(leaves))
    and split.fits(@at_leaves(leaves), bags, @total)
    and not costs_at_most(best, split.total_cost(@at_leaves(leaves), bags))
}

// Whether no blend of needed sources from the picked groups is cheaper than `best`.
spec fn Search.is_searched(self, picked: [Int], best: Choice?) -> Bool {
  every leaves: List<Int> {
    every bags: List<Int> { not @is_beaten(picked, best, leaves, bags) }
  }
}

proof fn cheaper_by_a_grain(
  search: Search,
  low: [Int],
  low_bags: [Int],
  high: [Int],
  high_bags: [Int],
) {
  spec cheap = sources_at(search.sources, low)
  spec dear = sources_at(search.sources, high)

  require split.fits(cheap, low_bags, search.total) and split.fits(dear, high_bags, search.total)
  require split.total_cost(cheap, low_bags) < split.total_cost(dear, high_bags)

  claim split.total_cost(cheap, low_bags) + search.cost_grid.least_difference()
    <= split.total_cost(dear, high_bags)

  grain.sums_are_apart(
    search.cost_grid,
    cheap.map(source => source.cost),
    low_bags,
    dear.map(source => source.cost),
    high_bags,
  )
}

spec fn Search.are_ideals(self, picked: [Int], ideals: [Source]) -> Bool {
  @are_groups(picked)
    and ideals.size == picked.size
    and every at in 0..picked.size { ideals[at] == @tree.groups[picked[at]].ideal }
}

spec fn Search.is_budget(self, best: Choice?, budget: Int?) -> Bool {
  if budget is some(most) {
    best is some(choice) and most == choice.split.cost - @cost_grid.least_difference()
  }
}

// Whether the ideals can be split as these leaves are, within the budget and at no more cost.
spec fn Search.stands_in(self, ideals: [Source], budget: Int?, leaves: [Int], bags: [Int]) -> Bool {
  split.fits(ideals, bags, @total)
    and split.is_affordable(ideals, bags, budget)
    and split.total_cost(ideals, bags) <= split.total_cost(@at_leaves(leaves), bags)
}

proof fn ideals_stand_in_for(
  search: Search,
  picked: [Int],
  ideals: [Source],
  best: Choice?,
  budget: Int?,
  leaves: List<Int>,
  bags: List<Int>,
) {
  require search.are_ideals(picked, ideals) and search.is_budget(best, budget)
  require is_valid(best, search.sources, search.total)
    and search.is_beaten(picked, best, leaves, bags)
  claim search.stands_in(ideals, budget, leaves, bags)

  rival = search.at_leaves(leaves)
  prove split.total_base_cost(rival, bags) <= split.total_cost(rival, bags)
  if best is some(choice) {
    cheaper_by_a_grain(search, search.positions(leaves), bags, choice.positions, choice.split.bags)
  }

  split.better_sources_fit(ideals, rival, bags, search.total, budget)
}

proof fn ideals_stand_in(
  search: Search,
  picked: [Int],
  ideals: [Source],
  best: Choice?,
  budget: Int?,
) {
  require search.are_ideals(picked, ideals) and search.is_budget(best, budget)
  require is_valid(best, search.sources, search.total)
  claim every leaves: List<Int> {
    every bags: List<Int> {
      if search.is_beaten(picked, best, leaves, bags) {
        search.stands_in(ideals, budget, leaves, bags)
      }
    }
  } by {
    ideals_stand_in_for(search, picked, ideals, best, budget, leaves, bags)
  }
}

proof fn halves_cover_whole(
  search: Search,
  picked: [Int],
  place: Int,
  left: Int,
  right: Int,
  after_left: Choice?,
  best: Choice?,
) {
  require search.are_groups(picked) and 0 <= place < picked.size
  require search.tree.groups[picked[place]].contents is :halves(low, high)
    and low == left
    and high == right
  require search.is_searched(picked.with_item_at(place, left), after_left)
  require search.is_searched(picked.with_item_at(place, right), best)
  require is_improved(best, after_left, picked.size)
  claim search.is_searched(picked, best)
}

proof fn singles_are_sources(search: Search, picked: [Int], positions: [Int], ideals: [Source]) {
  require search.are_ideals(picked, ideals) and positions.size == picked.size
  require every at in 0..picked.size {
    search.tree.groups[picked[at]].contents is :single(position) and position == positions[at]
  }

  require if search.are_single(picked) { search.covers(picked, search.first_leaves(picked)) }
  claim sources_at(search.sources, positions) == ideals and all_differ(positions)

  prove every at in 0..picked.size {
    search.end(picked[at]) == search.start(picked[at]) + 1
      and search.tree.leaves.get(search.start(picked[at])) == positions[at]
      and search.sources.get(positions[at]) == ideals[at]
  }
}

// Whether `best` is cheaper than that rival, or as cheap with no more sources.
spec fn beats(best: Choice?, sources: [Source], positions: [Int], bags: [Int]) -> Bool {
  cost = split.total_cost(sources_at(sources, positions), bags)
  best is some(choice)
    and (choice.split.cost < cost
      or (choice.split.cost == cost and choice.positions.size <= positions.size))
}

spec fn is_rival(sources: [Source], total: Int, positions: [Int], bags: [Int]) -> Bool {
  all_differ(positions) and split.fits(sources_at(sources, positions), bags, total)
}

// Whether it's the best of the choices that have at most `size` sources.
spec fn is_best(best: Choice?, sources: [Source], total: Int, size: Int) -> Bool {
  (if best is some(choice) { choice.positions.size <= size }) and every positions: List<Int> {
    every bags: List<Int> {
      if positions.size <= size and is_rival(sources, total, positions, bags) {
        beats(best, sources, positions, bags)
      }
    }
  }
}

// How many pairs are out of order, among the first three.
spec fn disorder(leaves: [Int]) -> Int {
  (if leaves.size > 1 and leaves[0] > leaves[1] { 1 } else { 0 })
    + (if leaves.size > 2 and leaves[0] > leaves[2] { 1 } else { 0 })
    + (if leaves.size > 2 and leaves[1] > leaves[2] { 1 } else { 0 })
}

// The search only takes leaves from left to right, but any rival can be sorted into that order.
proof fn order_is_ignored(
  search: Search,
  picked: [Int],
  best: Choice?,
  leaves: List<Int>,
  bags: List<Int>,
) {
  require search.are_roots(picked) and search.is_searched(picked, best)
  require leaves.size == picked.size and all_differ(leaves)
  require search.are_needed(search.positions(leaves))
  require split.fits(search.at_leaves(leaves), bags, search.total)
  claim costs_at_most(best, split.total_cost(search.at_leaves(leaves), bags))
  decreases disorder(leaves)

  at = if leaves.size > 1 and leaves[0] > leaves[1] { 0 } else { 1 }
  if at + 1 < leaves.size and leaves[at] > leaves[at + 1] {
    prove search.at_leaves(split.swapped(leaves, at)) == split.swapped(search.at_leaves(leaves), at)
    split.swap_is_ignored(search.at_leaves(leaves), bags, search.total, at)
    order_is_ignored(search, picked, best, split.swapped(leaves, at), split.swapped(bags, at))
  }
}

spec fn Search.are_roots(self, picked: [Int]) -> Bool {
  every at in picked { @start(at) == 0 and @end(at) == @tree.leaves.size }
}

proof fn needed_rival_is_searched(
  search: Search,
  picked: [Int],
  best: Choice?,
  positions: [Int],
  bags: List<Int>,
) {
  require search.are_roots(picked) and search.is_searched(picked, best)
  require positions.size == picked.size and is_rival(search.sources, search.total, positions, bags)
  require search.are_needed(positions)
  claim costs_at_most(best, split.total_cost(sources_at(search.sources, positions), bags))

  prove every at in positions { search.tree.leaves.has(at) } by {
    prove range_list(0, search.sources.size)[at] == at
  }

  leaves = positions.map(at => Int(search.tree.leaves.find(at) else 0))
  prove search.positions(leaves) == positions
  order_is_ignored(search, picked, best, leaves, bags)
}

proof fn replacement_is_rival(
  sources: [Source],
  total: Int,
  positions: [Int],
  bags: [Int],
  place: Int,
  other: Int,
) {
  spec replaced = positions.with_item_at(place, other)

  require is_rival(sources, total, positions, bags) and 0 <= place < positions.size
  require 0 <= other < sources.size
    and every at, position in positions { at == place or position != other }
  require grades.can_replace(sources[other], sources_at(sources, positions)[place], total)

  claim is_rival(sources, total, replaced, bags)
  claim split.total_cost(sources_at(sources, replaced), bags)
    <= split.total_cost(sources_at(sources, positions), bags)
}

// The search skips sources that aren't needed, but each can be replaced by one that is. The rival's
// first `place` sources are needed.
proof fn rival_is_searched(
  search: Search,
  picked: [Int],
  best: Choice?,
  positions: [Int],
  bags: List<Int>,
  place: Int,
) {
  spec rival = sources_at(search.sources, positions)

  require search.are_roots(picked) and search.is_searched(picked, best)
  require positions.size == picked.size and is_rival(search.sources, search.total, positions, bags)
  require 0 <= place <= positions.size and search.are_needed(positions[..place])

  claim costs_at_most(best, split.total_cost(rival, bags))

  decreases positions.size - place

  if place == positions.size {
    needed_rival_is_searched(search, picked, best, positions, bags)
  } else if search.is_needed.get(positions[place]) == true {
    rival_is_searched(search, picked, best, positions, bags, place + 1)
  } else {
    prove every others: List<Int> {
      if grades.are_stand_ins(
        others,
        rival[place],
        search.is_needed,
        search.sources,
        search.total,
      ) {
        costs_at_most(best, split.total_cost(rival, bags))
      }
    } by {
      other = if not positions.has(others[0]) {
        others[0]
      } else if not positions.has(others[1]) {
        others[1]
      } else {
        others[2]
      }

      replacement_is_rival(search.sources, search.total, positions, bags, place, other)
      rival_is_searched(search, picked, best, positions.with_item_at(place, other), bags, place + 1)
    }
  }
}

proof fn best_of_one_more(search: Search, picked: [Int], before: Choice?, best: Choice?) {
  require search.are_roots(picked) and search.is_searched(picked, best)
  require is_best(before, search.sources, search.total, picked.size - 1)
    and is_improved(best, before, picked.size)
  claim is_best(best, search.sources, search.total, picked.size)

  prove every positions: List<Int> {
    every bags: List<Int> {
      if positions.size <= picked.size and is_rival(search.sources, search.total, positions, bags) {
        beats(best, search.sources, positions, bags)
      }
    }
  } by {
    if positions.size == picked.size { rival_is_searched(search, picked, best, positions, bags, 0) }
  }
}

proof fn no_choice_is_larger(best: Choice?, sources: [Source], total: Int) {
  require is_best(best, sources, total, min(3, sources.size))
  claim is_best(best, sources, total, 3)
}
