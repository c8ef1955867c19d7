// Whether four bags of flour with these values are found to miss the range.
fn is_missed(min: Int, max: Int, values: [Int], picked_values: [Int]) -> Bool {
  sources = values.map(value => {
    Source { margins: [value - min, max - value], cost: 0, base_cost: 0, bags_left: 10 }
  })

  tree = groups.tree(sources)
  picked = picked_values.map(value => {
    tree.groups.find_where(group => group.contents is :single(at) and values[at] == value)
      else panic("it's one")
  })

  bands(tree, sources).any(band => band.is_missed_by(picked, 4))
}

test "a range is only too narrow if it lies between two averages" {
  round = [1_200, 1_300]
  expect is_missed(1_226, 1_249, round, round)
  expect not is_missed(1_225, 1_249, round, round)
  expect not is_missed(1_226, 1_250, round, round)
}

test "an odd lot only hides a gap if it's picked" {
  values = [1_200, 1_237, 1_300]
  expect is_missed(1_226, 1_249, values, [1_200, 1_300])
  expect not is_missed(1_226, 1_249, values, values)
}

test "any two neighboring limits get a band if their margins always have the same sum" {
  sources = [[1, 4, 3, 0, 0], [2, 3, 4, 9, -1]].map(margins => {
    Source { margins: copy margins[..], cost: 0, base_cost: 0, bags_left: 10 }
  })

  // The first and the last have the same sum too, but aren't neighbors.
  found = bands(groups.tree(sources), sources)
  expect found.map(band => (band.limit, band.width)) == [(0, 5), (1, 7)]
}
