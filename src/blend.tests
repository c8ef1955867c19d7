import ./samples { at_least, at_most, lot, order }

fn is_blend(wanted: Wanted, parts: [(Lot, Bags)]) -> Bool {
  Blend.of(wanted, parts.map(((from, bags)) => Draw { lot: from, bags })) is not none
}

test "an average may sit on a limit, but can't be rounded down to it" {
  (dry, damp) = (lot(1, 1_000, moisture: 12), lot(2, 1_000, moisture: 12.01))
  expect is_blend(order(1_000, moisture: at_most(12)), [(dry, 1_000)])
  expect not is_blend(order(1_000, moisture: at_most(12)), [(dry, 999), (damp, 1)])
}

test "an average can't be rounded up to a limit" {
  (rich, poor) = (lot(1, 1_000, starch: 70), lot(2, 1_000, starch: 69.99))
  expect not is_blend(order(1_000, starch: at_least(70)), [(rich, 999), (poor, 1)])
}

test "averages are weighted by bags" {
  (fine, coarse) = (lot(1, 9, fiber: 1), lot(2, 9, fiber: 5))
  expect is_blend(order(4, fiber: at_most(2)), [(fine, 3), (coarse, 1)])
  expect not is_blend(order(4, fiber: at_most(2)), [(fine, 2), (coarse, 2)])
}

test "a lot that failed a check or has none is refused" {
  for checks in [List<Verdict>(), [:failed], [:failed, :passed], [:passed, :failed]] {
    expect not is_blend(order(2), [(lot(1, 5), 1), (Lot { ..lot(2, 5), checks }, 1)])
  }
}

test "the bags equal the order, and come from at most three lots that have them" {
  expect not is_blend(order(5), [])
  expect not is_blend(order(5), [(lot(1, 9), each(4, 6))])
  expect not is_blend(order(5), [(lot(1, 4), 5)])
  expect not is_blend(order(6), [(lot(1, 4), 3), (lot(1, 4), 3)])
  expect is_blend(order(3), [(lot(1, 1), 1), (lot(2, 1), 1), (lot(3, 1), 1)])
  expect not is_blend(order(4), [(lot(1, 1), 1), (lot(2, 1), 1), (lot(3, 1), 1), (lot(4, 1), 1)])
}
