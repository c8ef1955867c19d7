// The mixing sheet: which bags to take, what they average, and whose they are.
import json { Json }
import time { Date }
import ./blend { Bags, Blend, Draw, Member, Safety }
import ./quality { Hundredths, Measure, Percent, Range, Results }

pub data Line is Json {
  lot_id: Int,
  member: Member,
  delivered_on: Date,
  bags: Bags,
  results: Results,
  safety: Safety,
}

pub data Contribution is Json { member: Member, bags: Int }

pub data Sheet is Json {
  bags: Int,
  averages: Results,  // Rounded for the reader. The limits are tested on the exact ones.
  lots: List<Line>,
  contributions: List<Contribution>,
}

pub fn for_blend(found: Blend) -> Sheet {
  claim result.bags == found.wanted.bags
  claim result.lots.size == found.draws.size
  claim every at, line in result.lots {
    line.lot_id == found.draws[at].lot.id
      and line.member == found.draws[at].lot.member
      and line.bags == found.draws[at].bags
      and line.results == found.draws[at].lot.results
  }

  claim credits_each_member(result.contributions, result.lots)

  // A buyer who reads the sheet never sees an average outside their limits.
  claim every measure: Measure {
    range = found.wanted.limits.on(measure)
    range.min <= result.averages.of(measure) <= range.max
  }

  made = of_lines(found.draws.map(line_for))
  prove made.bags == found.wanted.bags
  proof shown_within_limits(found, made.lots, :moisture, made.averages.moisture)
  proof shown_within_limits(found, made.lots, :starch, made.averages.starch)
  proof shown_within_limits(found, made.lots, :fiber, made.averages.fiber)
  made
}

pub fn line_for(draw: Draw) -> Line {
  Line {
    lot_id: draw.lot.id,
    member: draw.lot.member,
    delivered_on: draw.lot.delivered_on,
    bags: draw.bags,
    results: draw.lot.results,
    safety: blend.safety(draw.lot.checks),
  }
}

pub fn of_lines(take lines: List<Line>) -> Sheet {
  require 1 <= lines.size <= 3
  claim result.lots == old lines and result.bags == result.lots.sum(line => line.bags)
  claim credits_each_member(result.contributions, result.lots)
  claim result.contributions.sum(share => share.bags) == result.bags
  claim every measure: Measure {
    is_nearest(result.averages.of(measure), weighted_sum(result.lots, measure), result.bags)
  }

  bags = lines.sum(line => line.bags)
  averages = Results {
    moisture: average(lines, :moisture),
    starch: average(lines, :starch),
    fiber: average(lines, :fiber),
  }

  Sheet { bags, averages, contributions: contributions(lines), lots: lines }
}

spec fn weighted_sum(lines: [Line], measure: Measure) -> Int {
  lines.sum(line => line.bags * line.results.of(measure).units)
}

// Whether `shown` is within half a hundredth of the exact average.
spec fn is_nearest(shown: Percent, sum: Int, bags: Int) -> Bool {
  -bags <= 2 * (shown.units * bags - sum) <= bags
}

proof fn shown_within_limits(found: Blend, lines: [Line], measure: Measure, shown: Percent) {
  require lines.size == found.draws.size
  require every at, line in lines {
    line.bags == found.draws[at].bags and line.results == found.draws[at].lot.results
  }

  require is_nearest(shown, weighted_sum(lines, measure), found.wanted.bags)
  claim found.wanted.limits.on(measure).min <= shown <= found.wanted.limits.on(measure).max

  blend.meets_limit(found, measure)
}

fn average(lines: [Line], measure: Measure) -> Percent {
  claim is_nearest(result, weighted_sum(lines, measure), lines.sum(line => line.bags))

  weighted = Hundredths.units(lines.sum(line => line.bags * line.results.of(measure).units))
  weighted.div(lines.sum(line => line.bags), :half_up)
}

// Each member whose lots were used is listed once, with all of their bags and no others.
spec fn credits_each_member(shares: [Contribution], lines: [Line]) -> Bool {
  (every line in lines {
    shares.count(share => share.member.id == line.member.id) == 1
  })
    and every share in shares {
      lines.any(line => line.member == share.member)
        and share.bags
          == lines.sum(line => if line.member.id == share.member.id { line.bags } else { 0 })
    }
}

fn contributions(lines: [Line]) -> List<Contribution> {
  require lines.size <= 3
  claim credits_each_member(result, lines)
  claim result.sum(share => share.bags) == lines.sum(line => line.bags)

  var shares = List<Contribution>()
  for line in lines {
    if shares.find_where(share => share.member.id == line.member.id) is some(at) {
      shares[at].bags += line.bags
    } else {
      shares.push(Contribution { member: line.member, bags: line.bags })
    }
  }

  shares
}
