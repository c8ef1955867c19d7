fn source(cost: Int, margins: [Int]) -> Source {
  Source { margins: copy margins, cost, base_cost: cost, bags_left: 10 }
}

test "a margin is weighted by what it costs" {
  sources = [source(50, [-20]), source(100, [0]), source(200, [40])]
  expect fitted(sources, 10, [full_weight]).map(one => one.base_cost) == [100, 100, 100]
}

test "a blend that just meets its limits costs at least its base costs" (
  a: i8,
  b: i8,
  weights: [u16; 2],
) {
  blend = [source(0, [a, b]), source(0, [-Int(a), 0]), source(0, [0, -Int(b)])]
  expect blend.sum(one => base_cost(one, [weights[0], weights[1]])) <= 0
}
