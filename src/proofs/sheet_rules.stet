// What the claims about a sheet mean, stated apart from the code that makes one.
part of sheet

// ## Any sheet

spec fn weighted_sum(lines: [Line], measure: Measure) -> Int {
  lines.sum(line => line.bags * line.results.of(measure).units)
}

// Whether `shown` is within half a hundredth of the exact average.
spec fn is_nearest(shown: Percent, sum: Int, bags: Int) -> Bool {
  -bags <= 2 * (shown.units * bags - sum) <= bags
}

// Each member whose lots were used is listed once, with all of their bags and no others.
spec fn credits_each_member(shares: [Contribution], lines: [Line]) -> Bool {
  (every line in lines {
    shares.count(share => share.member.id == line.member.id) == 1
  })
    and every share in shares {
      lines.any(line => line.member == share.member)
        and share.bags
          == lines.sum(line => if line.member.id == share.member.id { line.bags } else { 0 })
    }
}

// Each lot that was used is listed once, with all of the bags that came from it.
spec fn lists_each_lot(totals: [Line], lines: [Line]) -> Bool {
  (every line in lines { totals.count(total => total.lot_id == line.lot_id) == 1 })
    and every total in totals {
      lines.any(line => Line { ..line, bags: total.bags } == total)
        and total.bags == lines.sum(line => if line.lot_id == total.lot_id { line.bags } else { 0 })
    }
}

// Whether the bags, the credits and the averages are those of these lines.
spec fn Mix.sums_up(self, lines: [Line]) -> Bool {
  @bags == lines.sum(line => line.bags)
    and credits_each_member(@contributions, lines)
    and @contributions.sum(share => share.bags) == @bags
    and every measure: Measure {
      is_nearest(@averages.of(measure), weighted_sum(lines, measure), @bags)
    }
}

spec fn all_lines(batches: [Batch]) -> [Line] { batches.flat_map(batch => batch.mix.value.lots) }

// Whether each batch sums up its own lines, and the top of the sheet those of every batch.
pub spec fn Sheet.adds_up(self) -> Bool {
  (every at, batch in @batches {
    batch.number == at + 1 and batch.mix.value.sums_up(batch.mix.value.lots)
  })
    and @whole.value.sums_up(all_lines(@batches))
    and lists_each_lot(@whole.value.lots, all_lines(@batches))
}

// ## A sheet and the blends that it's for

spec fn Mix.is_within(self, limits: Limits) -> Bool {
  every measure: Measure {
    limits.on(measure).min <= @averages.of(measure) <= limits.on(measure).max
  }
}

spec fn Mix.has_lots_of(self, found: Blend) -> Bool {
  @lots.size == found.draws.size and every at, line in @lots {
    line.lot_id == found.draws[at].lot.id
      and line.member == found.draws[at].lot.member
      and line.bags == found.draws[at].bags
      and line.results == found.draws[at].lot.results
  }
}

// Whether this has just the blend's lots and bags, and shows no average outside its limits.
spec fn Mix.offers(self, found: Blend) -> Bool {
  @bags == found.wanted.bags and @has_lots_of(found) and @is_within(found.wanted.limits)
}

pub spec fn Sheet.offers(self, blends: [Blend]) -> Bool {
  @adds_up()
    and @batches.size == blends.size
    and every at, batch in @batches { batch.mix.value.offers(blends[at]) }
}

// ## A sheet and the draws that were saved

pub spec fn SavedDraw.is_of(self, draw: Draw) -> Bool {
  @lot_id == draw.lot.id and @bags == draw.bags and @results == draw.lot.results
}

// Whether this has just these draws, and names the member whose lot each came from.
spec fn Mix.shows(self, drawn: [SavedDraw], lots: [Lot]) -> Bool {
  @lots.size == drawn.size and every at, line in @lots {
    line.lot_id == drawn[at].lot_id
      and line.bags == drawn[at].bags
      and line.results == drawn[at].results
      and any lot in lots { line.describes(lot) }
  }
}

pub spec fn Sheet.shows(self, drawn: [List<SavedDraw>], lots: [Lot]) -> Bool {
  @adds_up()
    and @batches.size == drawn.size
    and every at, batch in @batches { batch.mix.value.shows(drawn[at], lots) }
}

spec fn Line.describes(self, lot: Lot) -> Bool {
  @lot_id == lot.id
    and @member == lot.member
    and @delivered_on == lot.delivered_on
    and @safety == blend.safety(lot.checks)
    and match @corrected_results {
      none => lot.results == @results
      some(now) => now == lot.results and now != @results
    }
}

// Whether these are the blend's draws, and each of its lots still has its member.
spec fn is_kept(found: Blend, drawn: [SavedDraw], later: [Lot]) -> Bool {
  drawn.size == found.draws.size and every at, draw in found.draws {
    drawn[at].is_of(draw) and every lot in later {
      if lot.id == draw.lot.id { lot.member == draw.lot.member }
    }
  }
}
