// Why a sheet's batches, and all of them together, are within the buyer's limits, and why its top
// says the same of a lot as they do.
part of sheet

// ## Promises to the user
// No code calls these two, but README.md says that they're proved, so they have to stay.

// Saved blends read back with the lots and credits that were offered, and averages within the
// limits, whatever else has happened to their lots, as long as each has kept its member.
pub proof fn reads_back(blends: [Blend], drawn: [List<SavedDraw>], later: [Lot], shown: Sheet) {
  require drawn.size == blends.size
  require every at, found in blends { is_kept(found, drawn[at], later) }
  require shown.shows(drawn, later)
  claim shown.offers(blends)

  prove every at in 0..blends.size { shown.batches[at].mix.value.offers(blends[at]) } by {
    averages_stay_within(shown.batches[at].mix.value, blends[at])
  }
}

// The top of a sheet has all of the order's bags, and shows no average outside its limits either.
pub proof fn top_fills_order(shown: Sheet, blends: [Blend], limits: Limits) {
  require shown.offers(blends) and not blends.is_empty()
  require every found in blends { found.wanted.limits == limits }
  claim shown.whole.value.bags == blends.sum(found => found.wanted.bags)
  claim shown.whole.value.is_within(limits)

  bags = blends.sum(found => found.wanted.bags)
  prove every measure: Measure { meet_limit(all_lines(shown.batches), bags, limits, measure) } by {
    all_meet_limit(shown.batches, blends, limits, measure)
  }

  rounding_stays_within(shown.whole.value, all_lines(shown.batches), limits)
}

// ## Lemmas

proof fn averages_stay_within(shown: Mix, found: Blend) {
  require shown.has_lots_of(found) and shown.sums_up(shown.lots)
  claim shown.offers(found)

  prove shown.bags == found.wanted.bags
  prove every measure: Measure {
    meet_limit(shown.lots, shown.bags, found.wanted.limits, measure)
  } by {
    batch_meets_limit(shown, found, measure)
  }

  // The exact averages meet the limits, so the ones that are shown do.
  rounding_stays_within(shown, shown.lots, found.wanted.limits)
}

// Limits are whole hundredths, so an average that meets them still does once it's rounded.
proof fn rounding_stays_within(shown: Mix, lines: [Line], limits: Limits) {
  require shown.bags > 0 and shown.sums_up(lines)
  require every measure: Measure { meet_limit(lines, shown.bags, limits, measure) }
  claim shown.is_within(limits)
}

spec fn meet_limit(lines: [Line], bags: Int, limits: Limits, measure: Measure) -> Bool {
  lines.sum(line => line.bags) == bags
    and blend.is_within(limits.on(measure), weighted_sum(lines, measure), bags)
}

proof fn batch_meets_limit(shown: Mix, found: Blend, measure: Measure) {
  require shown.has_lots_of(found)
  claim meet_limit(shown.lots, found.wanted.bags, found.wanted.limits, measure)

  blend.meets_limit(found, measure)
}

proof fn all_meet_limit(batches: [Batch], blends: [Blend], limits: Limits, measure: Measure) {
  require batches.size == blends.size
  require every at, found in blends {
    found.wanted.limits == limits and batches[at].mix.value.offers(found)
  }

  claim meet_limit(all_lines(batches), blends.sum(found => found.wanted.bags), limits, measure)

  if not blends.is_empty() {
    last = blends.size - 1
    all_meet_limit(batches[..last], blends[..last], limits, measure)
    batch_meets_limit(batches[last].mix.value, blends[last], measure)
    prove all_lines(batches) == all_lines(batches[..last]) + batches[last].mix.value.lots
  }
}

proof fn top_describes_lot(shown: Sheet, drawn: [List<SavedDraw>], lots: [Lot], total: Line) {
  require shown.shows(drawn, lots) and shown.whole.value.lots.has(total)
  claim any lot in lots { total.describes(lot) }

  // The top has a line from one of the batches, with other bags.
  prove every line in all_lines(shown.batches) {
    any lot in lots { line.describes(lot) }
  }
}
