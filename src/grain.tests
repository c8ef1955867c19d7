fn least_difference(values: [Int]) -> Int { Grid.of(values).least_difference() }

test least_difference {
  []                    => 1
  [1_200, 1_200]        => 1
  [1_210, 1_260, 1_110] => 50
}
