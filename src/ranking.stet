// Which of two blends the cooperative would rather give up, as NOTES.md has it. The search is
// proved against this, so it mustn't share any code or constant with the search.
import ./blend { Draw, Lot, Wanted }
import ./quality { Limits, Percent, Range }

// In hundredths of a point.
pub spec fn spare_on(range: Range, value: Percent, more_is_better: Bool) -> Int {
  (has_min, has_max) = (range.min.units > 0, range.max.units < 10_000)
  counts_from_min = if has_min == has_max { more_is_better } else { has_min }
  if counts_from_min { value.units - range.min.units } else { range.max.units - value.units }
}

pub spec fn spare_in_bag(lot: Lot, limits: Limits) -> Int {
  spare_on(limits.moisture, lot.results.moisture, more_is_better: false)
    + spare_on(limits.starch, lot.results.starch, more_is_better: true)
    + spare_on(limits.fiber, lot.results.fiber, more_is_better: false)
}

pub spec fn quality_to_spare(draws: [Draw], limits: Limits) -> Int {
  draws.sum(draw => draw.bags * spare_in_bag(draw.lot, limits))
}

// In days, added over the bags. Of two blends for one order, the one with less is older on average.
pub spec fn freshness(draws: [Draw]) -> Int {
  draws.sum(draw => draw.bags * draw.lot.delivered_on.day_number())
}

// A point to spare counts the same as being ten days fresher.
pub spec fn cost(draws: [Draw], limits: Limits) -> Int {
  quality_to_spare(draws, limits) + 10 * freshness(draws)
}

// On a tie, fewer lots win.
pub spec fn is_as_good(chosen: [Draw], rival: [Draw], limits: Limits) -> Bool {
  cost(chosen, limits) < cost(rival, limits)
    or (cost(chosen, limits) == cost(rival, limits) and chosen.size <= rival.size)
}

// Whether `chosen` uses better or fresher flour where the rival's would do. That must never happen,
// however age and quality are weighed against each other.
pub spec fn is_wasteful(chosen: [Draw], rival: [Draw], limits: Limits) -> Bool {
  saved = quality_to_spare(chosen, limits) - quality_to_spare(rival, limits)
  older_by = freshness(chosen) - freshness(rival)
  (saved > 0 and older_by >= 0) or (older_by > 0 and saved >= 0)
}

// Whether the draws fill the order from these lots, and no other way to do that is better.
pub spec fn is_best(chosen: [Draw], wanted: Wanted, lots: [Lot]) -> Bool {
  blend.are_from(chosen, lots) and blend.fills(chosen, wanted) and every rival: List<Draw> {
    if blend.are_from(rival, lots) and blend.fills(rival, wanted) {
      is_as_good(chosen, rival, wanted.limits) and not is_wasteful(chosen, rival, wanted.limits)
    }
  }
}
