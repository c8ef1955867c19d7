fn source(margin: Int, cost: Int, bags_left: Int = 10) -> Source {
  Source { margins: [margin], cost, base_cost: cost, bags_left }
}

fn needed_for_ten(sources: [Source]) -> List<Int> {
  positions = List.filled_by(sources.size, at => at)
  is_needed = needed(sources, positions, 10)
  positions.filter(at => is_needed[at])
}

test "the three cheapest of each grade are needed, and the first of those that tie" {
  expect needed_for_ten([source(0, 5), source(1, 9), source(0, 4), source(0, 5), source(0, 5)])
    == [0, 1, 2, 3]
  expect needed_for_ten([source(0, 4), source(0, 3), source(0, 2), source(0, 1)]) == [1, 2, 3]
}

test "a dearer source is needed for its bags, unless the cheaper ones have enough for the order" {
  expect needed_for_ten([
    source(0, 1, 9),
    source(0, 2),
    source(0, 3),
    source(0, 4),
    source(0, 5, 99),
  ]) == [0, 1, 2, 3]
}
