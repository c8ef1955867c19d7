// The mixing sheet: which bags to take, what they average, and whose they are.
part proofs/sheet

import format { Flat }
import json { Json }
import sql { Row }
import time { Date }
import ./blend { Bags, Blend, Draw, Lot, Member, Safety }
import ./quality { Hundredths, Limits, Measure, Percent, Range, Results }

pub data Line is Json {
  lot_id: Int,
  member: Member,
  delivered_on: Date,
  bags: Bags,
  results: Results,
  corrected_results: Results? = none,  // The lot's results now, if they differ from those.
  safety: Safety,
}

pub data Contribution is Json { member: Member, bags: Int }

// The flour in one batch, or in a whole order.
pub data Mix is Json {
  bags: Int,
  averages: Results,  // Rounded for the reader. The limits are tested on the exact ones.
  lots: List<Line>,
  contributions: List<Contribution>,
}

pub data Batch is Json { number: Int, mix: Flat<Mix> }
pub data Sheet is Json { whole: Flat<Mix>, batches: List<Batch> }

// Whether the bags, the credits and the averages are those of these lines.
spec fn Mix.sums_up(self, lines: [Line]) -> Bool {
  @bags == lines.sum(line => line.bags)
    and credits_each_member(@contributions, lines)
    and @contributions.sum(share => share.bags) == @bags
    and every measure: Measure {
      is_nearest(@averages.of(measure), weighted_sum(lines, measure), @bags)
    }
}

spec fn all_lines(batches: [Batch]) -> [Line] { batches.flat_map(batch => batch.mix.value.lots) }

// Whether each batch sums up its own lines, and the top of the sheet those of every batch.
pub spec fn Sheet.adds_up(self) -> Bool {
  (every at, batch in @batches {
    batch.number == at + 1 and batch.mix.value.sums_up(batch.mix.value.lots)
  })
    and @whole.value.sums_up(all_lines(@batches))
    and lists_each_lot(@whole.value.lots, all_lines(@batches))
}

spec fn Mix.is_within(self, limits: Limits) -> Bool {
  every measure: Measure {
    limits.on(measure).min <= @averages.of(measure) <= limits.on(measure).max
  }
}

// Whether this has just the blend's lots and bags, and shows no average outside its limits.
spec fn Mix.offers(self, found: Blend) -> Bool {
  @bags == found.wanted.bags
    and @lots.size == found.draws.size
    and (every at, line in @lots {
      line.lot_id == found.draws[at].lot.id
        and line.member == found.draws[at].lot.member
        and line.bags == found.draws[at].bags
        and line.results == found.draws[at].lot.results
    })
    and @is_within(found.wanted.limits)
}

pub spec fn Sheet.offers(self, blends: [Blend]) -> Bool {
  @adds_up()
    and @batches.size == blends.size
    and every at, batch in @batches { batch.mix.value.offers(blends[at]) }
}

// The sheet of an open order, with a batch for each blend.
pub fn for_blends(blends: [Blend]) -> Sheet {
  claim result.offers(blends)
  claim every line in result.whole.value.lots + all_lines(result.batches) {
    line.corrected_results is none
  }

  of_batches(blends.map(mix_for_blend))
}

fn mix_for_blend(found: Blend) -> Mix {
  claim result.offers(found) and result.sums_up(result.lots)
  claim every line in result.lots { line.corrected_results is none }

  made = of_lines(found.draws.map(line_for))
  prove made.bags == found.wanted.bags
  proof shown_within_limits(found, made.lots, :moisture, made.averages.moisture)
  proof shown_within_limits(found, made.lots, :starch, made.averages.starch)
  proof shown_within_limits(found, made.lots, :fiber, made.averages.fiber)
  made
}

// What the database keeps of a draw. A lot's results can be corrected later, so it has its own.
pub data SavedDraw is Row { lot_id: Int, bags: Bags, results: Results }

pub spec fn SavedDraw.is_of(self, draw: Draw) -> Bool {
  @lot_id == draw.lot.id and @bags == draw.bags and @results == draw.lot.results
}

// Whether this has just these draws, and names the member whose lot each came from.
spec fn Mix.shows(self, drawn: [SavedDraw], lots: [Lot]) -> Bool {
  @lots.size == drawn.size and every at, line in @lots {
    line.lot_id == drawn[at].lot_id
      and line.bags == drawn[at].bags
      and line.results == drawn[at].results
      and any lot in lots { line.describes(lot) }
  }
}

pub spec fn Sheet.shows(self, drawn: [List<SavedDraw>], lots: [Lot]) -> Bool {
  @adds_up()
    and @batches.size == drawn.size
    and every at, batch in @batches { batch.mix.value.shows(drawn[at], lots) }
}

spec fn Line.describes(self, lot: Lot) -> Bool {
  @lot_id == lot.id
    and @member == lot.member
    and @delivered_on == lot.delivered_on
    and @safety == blend.safety(lot.checks)
    and match @corrected_results {
      none => lot.results == @results
      some(now) => now == lot.results and now != @results
    }
}

// The sheet of a filled order, from each batch's draws. It has the results as they were then, and
// any correction and safety as they are now.
pub fn for_saved(drawn: [List<SavedDraw>], lots: [Lot]) -> Sheet {
  claim result.shows(drawn, lots)
  claim every line in result.whole.value.lots {
    any lot in lots { line.describes(lot) }
  } by {
    top_describes_lot(result, drawn, lots, line)
  }

  of_batches(drawn.map(batch => mix_for_saved(batch, lots)))
}

fn mix_for_saved(drawn: [SavedDraw], lots: [Lot]) -> Mix {
  claim result.shows(drawn, lots) and result.sums_up(result.lots)

  of_lines(drawn.map(draw => {
    lot = lots.first_where(lot => lot.id == draw.lot_id) else panic("a measured lot stays")
    corrected_results: Results? = if lot.results == draw.results { none } else { lot.results }
    Line { ..line_for(Draw { lot, bags: draw.bags }), results: draw.results, corrected_results }
  }))
}

// Saved blends read back with the lots and credits that were offered, and averages within the
// limits, whatever else has happened to their lots, as long as each has kept its member.
pub proof fn reads_back(blends: [Blend], drawn: [List<SavedDraw>], later: [Lot], shown: Sheet) {
  require drawn.size == blends.size
  require every at, found in blends { is_kept(found, drawn[at], later) }
  require shown.shows(drawn, later)
  claim shown.offers(blends)

  prove every at in 0..blends.size { shown.batches[at].mix.value.offers(blends[at]) } by {
    batch_reads_back(blends[at], drawn[at], later, shown.batches[at].mix.value)
  }
}

// The top of a sheet has all of the order's bags, and shows no average outside its limits either.
pub proof fn top_fills_order(shown: Sheet, blends: [Blend], limits: Limits) {
  require shown.offers(blends) and not blends.is_empty()
  require every found in blends { found.wanted.limits == limits }
  claim shown.whole.value.bags == blends.sum(found => found.wanted.bags)
  claim shown.whole.value.is_within(limits)

  prove every measure: Measure {
    limits.on(measure).min <= shown.whole.value.averages.of(measure) <= limits.on(measure).max
  } by {
    all_meet_limit(shown.batches, blends, limits, measure)
    rounding_stays_within(
      shown.whole.value.averages.of(measure),
      limits.on(measure),
      weighted_sum(all_lines(shown.batches), measure),
      shown.whole.value.bags,
    )
  }

  all_meet_limit(shown.batches, blends, limits, :moisture)
}

spec fn is_kept(found: Blend, drawn: [SavedDraw], later: [Lot]) -> Bool {
  drawn.size == found.draws.size and every at, draw in found.draws {
    drawn[at].is_of(draw) and every lot in later {
      if lot.id == draw.lot.id { lot.member == draw.lot.member }
    }
  }
}

fn line_for(draw: Draw) -> Line {
  Line {
    lot_id: draw.lot.id,
    member: draw.lot.member,
    delivered_on: draw.lot.delivered_on,
    bags: draw.bags,
    results: draw.lot.results,
    safety: blend.safety(draw.lot.checks),
  }
}

fn of_batches(mixes: [Mix]) -> Sheet {
  proved require every mix in mixes { mix.sums_up(mix.lots) }
  claim result.adds_up() and result.batches.size == mixes.size
  claim every at, batch in result.batches { batch.mix.value == mixes[at] }

  batches = List.filled_by(mixes.size, at => Batch { number: at + 1, mix: Flat(mixes[at]) })
  lines = batches.flat_map(batch => batch.mix.value.lots)
  whole = of_lines(lines.sorted_by(line => line.lot_id))
  Sheet { whole: Flat(Mix { ..whole, lots: lot_totals(whole.lots) }), batches }
}

fn of_lines(take lines: List<Line>) -> Mix {
  require not lines.is_empty()
  claim result.lots == old lines and result.sums_up(result.lots)

  bags = lines.sum(line => line.bags)
  averages = Results {
    moisture: average(lines, :moisture),
    starch: average(lines, :starch),
    fiber: average(lines, :fiber),
  }

  Mix { bags, averages, contributions: contributions(lines), lots: lines }
}

spec fn weighted_sum(lines: [Line], measure: Measure) -> Int {
  lines.sum(line => line.bags * line.results.of(measure).units)
}

// Whether `shown` is within half a hundredth of the exact average.
spec fn is_nearest(shown: Percent, sum: Int, bags: Int) -> Bool {
  -bags <= 2 * (shown.units * bags - sum) <= bags
}

proof fn shown_within_limits(found: Blend, lines: [Line], measure: Measure, shown: Percent) {
  require lines.size == found.draws.size
  require every at, line in lines {
    line.bags == found.draws[at].bags and line.results == found.draws[at].lot.results
  }

  require is_nearest(shown, weighted_sum(lines, measure), found.wanted.bags)
  claim found.wanted.limits.on(measure).min <= shown <= found.wanted.limits.on(measure).max

  blend.meets_limit(found, measure)
}

fn average(lines: [Line], measure: Measure) -> Percent {
  claim is_nearest(result, weighted_sum(lines, measure), lines.sum(line => line.bags))

  weighted = Hundredths.units(lines.sum(line => line.bags * line.results.of(measure).units))
  weighted.div(lines.sum(line => line.bags), :half_up)
}

// Each member whose lots were used is listed once, with all of their bags and no others.
spec fn credits_each_member(shares: [Contribution], lines: [Line]) -> Bool {
  (every line in lines {
    shares.count(share => share.member.id == line.member.id) == 1
  })
    and every share in shares {
      lines.any(line => line.member == share.member)
        and share.bags
          == lines.sum(line => if line.member.id == share.member.id { line.bags } else { 0 })
    }
}

fn contributions(lines: [Line]) -> List<Contribution> {
  claim credits_each_member(result, lines)
  claim result.sum(share => share.bags) == lines.sum(line => line.bags)

  var shares = List<Contribution>()
  for line in lines {
    if shares.find_where(share => share.member.id == line.member.id) is some(at) {
      shares[at].bags += line.bags
    } else {
      shares.push(Contribution { member: line.member, bags: line.bags })
    }
  }

  shares
}

// Each lot that was used is listed once, with all of the bags that came from it.
spec fn lists_each_lot(totals: [Line], lines: [Line]) -> Bool {
  (every line in lines { totals.count(total => total.lot_id == line.lot_id) == 1 })
    and every total in totals {
      lines.any(line => Line { ..line, bags: total.bags } == total)
        and total.bags == lines.sum(line => if line.lot_id == total.lot_id { line.bags } else { 0 })
    }
}

fn lot_totals(lines: [Line]) -> List<Line> {
  claim lists_each_lot(result, lines)

  var totals = List<Line>()
  for line in lines {
    if totals.find_where(total => total.lot_id == line.lot_id) is some(at) {
      totals[at].bags += line.bags
    } else {
      totals.push(line)
    }
  }

  totals
}
