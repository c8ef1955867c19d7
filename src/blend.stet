// What makes a blend acceptable. Only this module can make a Blend, and only a Blend is shown to a
// buyer or drawn from stock, so the rules hold whatever the search proposes.
part proofs/blend

import json { Json }
import sql { Row }
import time { Date }
import ./quality { Limits, Measure, Percent, Range, Results }

// For one lot or one order. That's 500 tonnes in 50 kg bags.
pub const max_bags = 10_000
pub type Bags = Int where 1 <= it <= max_bags
pub type BagsLeft = Int where 0 <= it <= max_bags

pub type Verdict = passed | failed
pub Verdict is Json
pub Verdict is Row

pub type Safety = unchecked | passed | failed
pub Safety is Json

// A later pass doesn't clear a failure.
pub fn safety(checks: [Verdict]) -> Safety {
  claim (result == :passed) == (checks.has(:passed) and not checks.has(:failed))
  claim (result == :failed) == checks.has(:failed)

  if checks.is_empty() { :unchecked } else if checks.has(:failed) { :failed } else { :passed }
}

pub data Member is Json { id: Int, name: Text }

// A lot that the lab has measured.
pub data Lot {
  id: Int,
  member: Member,
  delivered_on: Date,
  bags_left: BagsLeft,
  results: Results,
  checks: List<Verdict>,
}

// What an order asks for.
pub data Wanted { bags: Bags, limits: Limits }

pub data Draw { lot: Lot, bags: Bags }

// The weighted average lies between `min` and `max` just if this is true, with nothing divided.
pub spec fn is_within(range: Range, weighted_sum: Int, bags: Int) -> Bool {
  range.min.units * bags <= weighted_sum <= range.max.units * bags
}

// The spec's rules, stated apart from the code that tests them.
pub spec fn fills(draws: [Draw], wanted: Wanted) -> Bool {
  limits = wanted.limits
  bags = draws.sum(draw => draw.bags)
  1 <= draws.size <= 3
    and bags == wanted.bags
    // A lot that was listed twice could give more than it has.
    and (every i in 0..draws.size {
      every j in 0..i { draws[i].lot.id != draws[j].lot.id }
    })
    and (every draw in draws { draw.bags <= draw.lot.bags_left })
    and (every draw in draws {
      draw.lot.checks.has(:passed) and not draw.lot.checks.has(:failed)
    })
    and is_within(limits.moisture, draws.sum(d => d.bags * d.lot.results.moisture.units), bags)
    and is_within(limits.starch, draws.sum(d => d.bags * d.lot.results.starch.units), bags)
    and is_within(limits.fiber, draws.sum(d => d.bags * d.lot.results.fiber.units), bags)
}

pub spec fn are_from(draws: [Draw], lots: [Lot]) -> Bool {
  every draw in draws { lots.has(draw.lot) }
}

// Whether some blend of these lots would fill the order.
pub spec fn can_fill(wanted: Wanted, lots: [Lot]) -> Bool {
  any draws: List<Draw> { are_from(draws, lots) and fills(draws, wanted) }
}

pub type Blend { pub readonly wanted: Wanted, pub readonly draws: List<Draw> }
  claim fills(@draws, @wanted)

// Returns the draws as a Blend, or none if they break a rule.
pub fn Blend.of(wanted: Wanted, draws: [Draw]) -> Blend? {
  claim (result is not none) == fills(draws, wanted)
  claim if result is some(blend) { blend.wanted == wanted and blend.draws == draws }

  if draws.size > 3 or draws.sum(draw => draw.bags) != wanted.bags { return none }
  for at, draw in draws {
    if draws[..at].any(earlier => earlier.lot.id == draw.lot.id) { return none }
    if draw.bags > draw.lot.bags_left or safety(draw.lot.checks) != :passed { return none }
  }

  if not Measure.all.all(measure => meets(draws, wanted, measure)) { return none }
  Blend { wanted, draws: copy draws }
}

fn meets(draws: [Draw], wanted: Wanted, measure: Measure) -> Bool {
  range = wanted.limits.on(measure)
  range.min.units * wanted.bags <= weighted_sum(draws, measure) <= range.max.units * wanted.bags
}

// In bags times hundredths of a percent.
fn weighted_sum(draws: [Draw], measure: Measure) -> Int {
  draws.sum(draw => draw.bags * draw.lot.results.of(measure).units)
}
