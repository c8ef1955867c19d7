fn source(cost: Int, margins: [Int]) -> Source {
  Source { margins: copy margins, cost, base_cost: cost, bags_left: 10 }
}

test "a margin is weighted by what it costs" {
  sources = [source(50, [-20]), source(100, [0]), source(200, [40])]
  expect fitted(sources, 10, [full_weight]).map(one => one.base_cost) == [100, 100, 100]
}

test "a blend that just meets its limits costs at least its base costs" (
  a: i8,
  b: i8,
  weights: [u16; 2],
) {
  blend = [source(0, [a, b]), source(0, [-Int(a), 0]), source(0, [0, -Int(b)])]
  expect blend.sum(one => base_cost(one, [weights[0], weights[1]])) <= 0
}

type Margin = Int where -400 <= it <= 400
type Count = Int where 1 <= it <= 60
data Part { bags: Count, cost: u16, margins: [Margin; 6] }

test "a blend with room to spare on up to six limits costs at least its fitted base costs" (
  parts: [Part; 3],
  first_guess: [u8; 6],
) {
  met = List
    .filled_by(6, limit => limit)
    .filter(limit => { parts.sum(part => part.bags * part.margins[limit]) >= 0 })

  sources = parts.map(part => source(part.cost, met.map(limit => Int(part.margins[limit]))))
  weights = met.map(limit => Weight(4 * Int(first_guess[limit])))
  var spare = 0
  for at, one in fitted(sources, parts.sum(part => part.bags), weights) {
    spare += parts[at].bags * (one.cost - one.base_cost)
  }

  expect spare >= 0
}
