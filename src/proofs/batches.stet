// Why taking out one batch at a time leaves the stock that the claims speak of.
part of batches

pub proof fn deducted_is_left(left: [Lot], lots: [Lot], blends: [Blend]) {
  require is_deducted(left, lots, blends)
  claim left == left_after(lots, blends) and are_in_stock(blends, lots)
}

pub proof fn deductions_add_up(
  left: [Lot],
  before: [Lot],
  lots: [Lot],
  blends: [Blend],
  next: Blend,
) {
  require is_deducted(before, lots, blends) and is_deducted(left, before, [next])
  claim is_deducted(left, lots, blends + [next])
}

proof fn one_more_is_best(blends: [Blend], next: Blend, wanted: [Wanted], lots: [Lot]) {
  require are_best(blends, wanted, lots) and are_in_stock(blends + [next], lots)
  require blends.size < wanted.size and next.wanted == wanted[blends.size]
  require ranking.is_best(next.draws, next.wanted, left_after(lots, blends))
  claim are_best(blends + [next], wanted, lots)

  prove every at in 0..blends.size { (blends + [next])[..at] == blends[..at] }
  prove (blends + [next])[..blends.size] == blends
}
