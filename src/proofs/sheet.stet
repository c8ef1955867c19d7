// Why a sheet's batches, and all of them together, are within the buyer's limits, and why its top
// says the same of a lot as they do.
part of sheet

proof fn batch_reads_back(found: Blend, drawn: [SavedDraw], later: [Lot], shown: Mix) {
  require is_kept(found, drawn, later) and shown.shows(drawn, later) and shown.sums_up(shown.lots)
  claim shown.offers(found)

  prove shown.bags == found.wanted.bags

  shown_within_limits(found, shown.lots, :moisture, shown.averages.moisture)
  shown_within_limits(found, shown.lots, :starch, shown.averages.starch)
  shown_within_limits(found, shown.lots, :fiber, shown.averages.fiber)
}

spec fn meet_limit(lines: [Line], bags: Int, limits: Limits, measure: Measure) -> Bool {
  lines.sum(line => line.bags) == bags
    and blend.is_within(limits.on(measure), weighted_sum(lines, measure), bags)
}

proof fn batch_meets_limit(shown: Mix, found: Blend, measure: Measure) {
  require shown.offers(found)
  claim meet_limit(shown.lots, found.wanted.bags, found.wanted.limits, measure)

  blend.meets_limit(found, measure)
}

proof fn all_meet_limit(batches: [Batch], blends: [Blend], limits: Limits, measure: Measure) {
  require batches.size == blends.size
  require every at, found in blends {
    found.wanted.limits == limits and batches[at].mix.value.offers(found)
  }

  claim meet_limit(all_lines(batches), blends.sum(found => found.wanted.bags), limits, measure)

  if not blends.is_empty() {
    last = blends.size - 1
    all_meet_limit(batches[..last], blends[..last], limits, measure)
    batch_meets_limit(batches[last].mix.value, blends[last], measure)
    prove all_lines(batches) == all_lines(batches[..last]) + batches[last].mix.value.lots
  }
}

proof fn rounding_stays_within(shown: Percent, range: Range, sum: Int, bags: Int) {
  require bags > 0 and blend.is_within(range, sum, bags) and is_nearest(shown, sum, bags)
  claim range.min <= shown <= range.max
}

proof fn top_describes_lot(shown: Sheet, drawn: [List<SavedDraw>], lots: [Lot], total: Line) {
  require shown.shows(drawn, lots) and shown.whole.value.lots.has(total)
  claim any lot in lots { total.describes(lot) }

  // The top has a line from one of the batches, with other bags.
  prove every line in all_lines(shown.batches) {
    any lot in lots { line.describes(lot) }
  }
}
