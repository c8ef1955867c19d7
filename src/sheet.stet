// The mixing sheet: which bags to take, what they average, and whose they are.
part proofs/sheet_rules, proofs/sheet

import format { Flat }
import json { Json }
import sql { Row }
import time { Date }
import ./blend { Bags, Blend, Draw, Lot, Member, Safety }
import ./quality { Hundredths, Limits, Measure, Percent, Range, Results }

pub data Line is Json {
  lot_id: Int,
  member: Member,
  delivered_on: Date,
  bags: Bags,
  results: Results,
  corrected_results: Results? = none,  // The lot's results now, if they differ from those.
  safety: Safety,
}

pub data Contribution is Json { member: Member, bags: Int }

// The flour in one batch, or in a whole order.
pub data Mix is Json {
  bags: Int,
  averages: Results,  // Rounded for the reader. The limits are tested on the exact ones.
  lots: List<Line>,
  contributions: List<Contribution>,
}

pub data Batch is Json { number: Int, mix: Flat<Mix> }
pub data Sheet is Json { whole: Flat<Mix>, batches: List<Batch> }

// The sheet of an open order, with a batch for each blend.
pub fn for_blends(blends: [Blend]) -> Sheet {
  claim result.offers(blends)
  claim every line in result.whole.value.lots + all_lines(result.batches) {
    line.corrected_results is none
  }

  of_batches(blends.map(mix_for_blend))
}

fn mix_for_blend(found: Blend) -> Mix {
  claim result.offers(found) and result.sums_up(result.lots)
  claim every line in result.lots { line.corrected_results is none }

  made = of_lines(found.draws.map(line_for))
  proof averages_stay_within(made, found)
  made
}

// What the database keeps of a draw. A lot's results can be corrected later, so it has its own.
pub data SavedDraw is Row { lot_id: Int, bags: Bags, results: Results }

// The sheet of a filled order, from each batch's draws. It has the results as they were then, and
// any correction and safety as they are now.
pub fn for_saved(drawn: [List<SavedDraw>], lots: [Lot]) -> Sheet {
  claim result.shows(drawn, lots)
  claim every line in result.whole.value.lots {
    any lot in lots { line.describes(lot) }
  } by {
    top_describes_lot(result, drawn, lots, line)
  }

  of_batches(drawn.map(batch => mix_for_saved(batch, lots)))
}

fn mix_for_saved(drawn: [SavedDraw], lots: [Lot]) -> Mix {
  claim result.shows(drawn, lots) and result.sums_up(result.lots)

  of_lines(drawn.map(draw => {
    lot = lots.first_where(lot => lot.id == draw.lot_id) else panic("a measured lot stays")
    corrected_results: Results? = if lot.results == draw.results { none } else { lot.results }
    Line { ..line_for(Draw { lot, bags: draw.bags }), results: draw.results, corrected_results }
  }))
}

fn line_for(draw: Draw) -> Line {
  Line {
    lot_id: draw.lot.id,
    member: draw.lot.member,
    delivered_on: draw.lot.delivered_on,
    bags: draw.bags,
    results: draw.lot.results,
    safety: blend.safety(draw.lot.checks),
  }
}

fn of_batches(mixes: [Mix]) -> Sheet {
  proved require every mix in mixes { mix.sums_up(mix.lots) }
  claim result.adds_up() and result.batches.size == mixes.size
  claim every at, batch in result.batches { batch.mix.value == mixes[at] }

  batches = List.filled_by(mixes.size, at => Batch { number: at + 1, mix: Flat(mixes[at]) })
  lines = batches.flat_map(batch => batch.mix.value.lots)
  whole = of_lines(lines.sorted_by(line => line.lot_id))
  Sheet { whole: Flat(Mix { ..whole, lots: lot_totals(whole.lots) }), batches }
}

fn of_lines(take lines: List<Line>) -> Mix {
  require not lines.is_empty()
  claim result.lots == old lines and result.sums_up(result.lots)

  bags = lines.sum(line => line.bags)
  averages = Results {
    moisture: average(lines, :moisture),
    starch: average(lines, :starch),
    fiber: average(lines, :fiber),
  }

  Mix { bags, averages, contributions: contributions(lines), lots: lines }
}

fn average(lines: [Line], measure: Measure) -> Percent {
  claim is_nearest(result, weighted_sum(lines, measure), lines.sum(line => line.bags))

  weighted = Hundredths.units(lines.sum(line => line.bags * line.results.of(measure).units))
  weighted.div(lines.sum(line => line.bags), :half_up)
}

fn contributions(lines: [Line]) -> List<Contribution> {
  claim credits_each_member(result, lines)
  claim result.sum(share => share.bags) == lines.sum(line => line.bags)

  var shares = List<Contribution>()
  for line in lines {
    if shares.find_where(share => share.member.id == line.member.id) is some(at) {
      shares[at].bags += line.bags
    } else {
      shares.push(Contribution { member: line.member, bags: line.bags })
    }
  }

  shares
}

fn lot_totals(lines: [Line]) -> List<Line> {
  claim lists_each_lot(result, lines)

  var totals = List<Line>()
  for line in lines {
    if totals.find_where(total => total.lot_id == line.lot_id) is some(at) {
      totals[at].bags += line.bags
    } else {
      totals.push(line)
    }
  }

  totals
}
