// The mixing sheet: which bags to take, what they average, and whose they are.
import json { Json }
import sql { Row }
import time { Date }
import ./blend { Bags, Blend, Draw, Lot, Member, Safety }
import ./quality { Hundredths, Measure, Percent, Range, Results }

pub data Line is Json {
  lot_id: Int,
  member: Member,
  delivered_on: Date,
  bags: Bags,
  results: Results,
  safety: Safety,
}

pub data Contribution is Json { member: Member, bags: Int }

pub data Sheet is Json {
  bags: Int,
  averages: Results,  // Rounded for the reader. The limits are tested on the exact ones.
  lots: List<Line>,
  contributions: List<Contribution>,
}

pub fn for_blend(found: Blend) -> Sheet {
  claim result.bags == found.wanted.bags
  claim result.lots.size == found.draws.size
  claim every at, line in result.lots {
    line.lot_id == found.draws[at].lot.id
      and line.member == found.draws[at].lot.member
      and line.bags == found.draws[at].bags
      and line.results == found.draws[at].lot.results
  }

  claim credits_each_member(result.contributions, result.lots)

  // A buyer who reads the sheet never sees an average outside their limits.
  claim every measure: Measure {
    range = found.wanted.limits.on(measure)
    range.min <= result.averages.of(measure) <= range.max
  }

  made = of_lines(found.draws.map(line_for))
  prove made.bags == found.wanted.bags
  proof shown_within_limits(found, made.lots, :moisture, made.averages.moisture)
  proof shown_within_limits(found, made.lots, :starch, made.averages.starch)
  proof shown_within_limits(found, made.lots, :fiber, made.averages.fiber)
  made
}

// What the database keeps of a draw. A lot's results can be corrected later, so it has its own.
pub data SavedDraw is Row { lot_id: Int, bags: Bags, results: Results }

pub spec fn SavedDraw.is_of(self, draw: Draw) -> Bool {
  @lot_id == draw.lot.id and @bags == draw.bags and @results == draw.lot.results
}

// Whether the sheet has just these draws, and credits each to the member whose lot it came from.
pub spec fn Sheet.shows(self, drawn: [SavedDraw], lots: [Lot]) -> Bool {
  @lots.size == drawn.size
    and (every at, line in @lots {
      line.lot_id == drawn[at].lot_id
        and line.bags == drawn[at].bags
        and line.results == drawn[at].results
        and any lot in lots { line.describes(lot) }
    })
    and @bags == drawn.sum(draw => draw.bags)
    and credits_each_member(@contributions, @lots)
    and every measure: Measure {
      is_nearest(@averages.of(measure), weighted_sum(@lots, measure), @bags)
    }
}

spec fn Line.describes(self, lot: Lot) -> Bool {
  @lot_id == lot.id
    and @member == lot.member
    and @delivered_on == lot.delivered_on
    and @safety == blend.safety(lot.checks)
}

// The sheet of a filled order. It has the results as they were then, and safety as it is now.
pub fn for_saved(drawn: [SavedDraw], lots: [Lot]) -> Sheet {
  claim result.shows(drawn, lots)

  of_lines(drawn.map(draw => {
    lot = lots.first_where(lot => lot.id == draw.lot_id) else panic("a measured lot stays")
    Line { ..line_for(Draw { lot, bags: draw.bags }), results: draw.results }
  }))
}

// A saved blend reads back with the credits that were offered, and averages within the limits,
// whatever else has happened to its lots, as long as each has kept its member.
pub proof fn reads_back(found: Blend, drawn: [SavedDraw], later: [Lot], shown: Sheet) {
  require drawn.size == found.draws.size
  require every at, draw in found.draws { drawn[at].is_of(draw) }
  require every draw in found.draws {
    every lot in later {
      if lot.id == draw.lot.id { lot.member == draw.lot.member }
    }
  }

  require shown.shows(drawn, later)
  claim shown.bags == found.wanted.bags
  claim credits_each_member(shown.contributions, for_blend(found).lots)
  claim every measure: Measure {
    range = found.wanted.limits.on(measure)
    range.min <= shown.averages.of(measure) <= range.max
  } by {
    shown_within_limits(found, shown.lots, measure, shown.averages.of(measure))
  }

  prove shown.bags == found.wanted.bags

  same_credits(shown.contributions, shown.lots, for_blend(found).lots)
}

proof fn same_credits(shares: [Contribution], lines: [Line], others: [Line]) {
  require credits_each_member(shares, lines) and others.size == lines.size and lines.size <= 3
  require every at, line in lines {
    line.member == others[at].member and line.bags == others[at].bags
  }

  claim credits_each_member(shares, others)
}

fn line_for(draw: Draw) -> Line {
  Line {
    lot_id: draw.lot.id,
    member: draw.lot.member,
    delivered_on: draw.lot.delivered_on,
    bags: draw.bags,
    results: draw.lot.results,
    safety: blend.safety(draw.lot.checks),
  }
}

fn of_lines(take lines: List<Line>) -> Sheet {
  require 1 <= lines.size <= 3
  claim result.lots == old lines and result.bags == result.lots.sum(line => line.bags)
  claim credits_each_member(result.contributions, result.lots)
  claim result.contributions.sum(share => share.bags) == result.bags
  claim every measure: Measure {
    is_nearest(result.averages.of(measure), weighted_sum(result.lots, measure), result.bags)
  }

  bags = lines.sum(line => line.bags)
  averages = Results {
    moisture: average(lines, :moisture),
    starch: average(lines, :starch),
    fiber: average(lines, :fiber),
  }

  Sheet { bags, averages, contributions: contributions(lines), lots: lines }
}

spec fn weighted_sum(lines: [Line], measure: Measure) -> Int {
  lines.sum(line => line.bags * line.results.of(measure).units)
}

// Whether `shown` is within half a hundredth of the exact average.
spec fn is_nearest(shown: Percent, sum: Int, bags: Int) -> Bool {
  -bags <= 2 * (shown.units * bags - sum) <= bags
}

proof fn shown_within_limits(found: Blend, lines: [Line], measure: Measure, shown: Percent) {
  require lines.size == found.draws.size
  require every at, line in lines {
    line.bags == found.draws[at].bags and line.results == found.draws[at].lot.results
  }

  require is_nearest(shown, weighted_sum(lines, measure), found.wanted.bags)
  claim found.wanted.limits.on(measure).min <= shown <= found.wanted.limits.on(measure).max

  blend.meets_limit(found, measure)
}

fn average(lines: [Line], measure: Measure) -> Percent {
  claim is_nearest(result, weighted_sum(lines, measure), lines.sum(line => line.bags))

  weighted = Hundredths.units(lines.sum(line => line.bags * line.results.of(measure).units))
  weighted.div(lines.sum(line => line.bags), :half_up)
}

// Each member whose lots were used is listed once, with all of their bags and no others.
spec fn credits_each_member(shares: [Contribution], lines: [Line]) -> Bool {
  (every line in lines {
    shares.count(share => share.member.id == line.member.id) == 1
  })
    and every share in shares {
      lines.any(line => line.member == share.member)
        and share.bags
          == lines.sum(line => if line.member.id == share.member.id { line.bags } else { 0 })
    }
}

fn contributions(lines: [Line]) -> List<Contribution> {
  require lines.size <= 3
  claim credits_each_member(result, lines)
  claim result.sum(share => share.bags) == lines.sum(line => line.bags)

  var shares = List<Contribution>()
  for line in lines {
    if shares.find_where(share => share.member.id == line.member.id) is some(at) {
      shares[at].bags += line.bags
    } else {
      shares.push(Contribution { member: line.member, bags: line.bags })
    }
  }

  shares
}
