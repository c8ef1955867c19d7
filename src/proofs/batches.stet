// Why taking out one batch at a time leaves the stock that the claims speak of.
part of batches

pub proof fn deducted_is_left(left: [Lot], lots: [Lot], blends: [Blend]) {
  require is_deducted(left, lots, blends)
  claim left == left_after(lots, blends) and are_in_stock(blends, lots)
}

pub proof fn deductions_add_up(
  left: [Lot],
  before: [Lot],
  lots: [Lot],
  blends: [Blend],
  next: Blend,
) {
  require is_deducted(before, lots, blends) and is_deducted(left, before, [next])
  claim is_deducted(left, lots, blends + [next])
}
