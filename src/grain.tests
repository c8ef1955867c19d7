test of {
  []                    => 1
  [1_200, 1_200]        => 1
  [1_210, 1_260, 1_110] => 50
}
