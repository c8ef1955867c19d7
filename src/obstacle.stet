// Says why no blend fills an order.
part proofs/obstacle

import json { Json }
import ./blend { Draw, Lot, Wanted }
import ./quality { Limits, Measure, Range }
import ./search

pub type Reason =
  | too_few_bags  // No three safe lots hold enough, whatever their quality.
  | out_of_reach  // Each of the measures prevents a match by itself.
  | conflict      // Any of the measures can be met, but not all of them together.

pub data Obstacle is Json { reason: Reason, measures: List<Measure>, message: Text }

const pairs: List<List<Measure>> = [[:moisture, :starch], [:moisture, :fiber], [:starch, :fiber]]

// Whether no blend would do, even if the buyer only cared about these measures.
spec fn prevent_match(measures: [Measure], wanted: Wanted, lots: [Lot]) -> Bool {
  not blend.can_fill(loosened(measures, wanted), lots)
}

spec fn loosened(measures: [Measure], wanted: Wanted) -> Wanted {
  limits = Limits {
    moisture: range_kept(:moisture, measures, wanted),
    starch: range_kept(:starch, measures, wanted),
    fiber: range_kept(:fiber, measures, wanted),
  }

  Wanted { bags: wanted.bags, limits }
}

spec fn range_kept(measure: Measure, measures: [Measure], wanted: Wanted) -> Range {
  if measures.has(measure) { wanted.limits.on(measure) } else { Range { min: 0, max: 100 } }
}

// Whether the blamed measures prevent a match in the way that the reason says, and none is blamed
// needlessly.
pub spec fn Obstacle.is_true_of(self, wanted: Wanted, lots: [Lot]) -> Bool {
  has_bags = not prevent_match([], wanted, lots)
  prevent_match(@measures, wanted, lots) and match @reason {
    :too_few_bags => @measures.is_empty()
    :out_of_reach => has_bags and every measure: Measure {
      @measures.has(measure) == prevent_match([measure], wanted, lots)
    }
    :conflict => has_bags and every measure: Measure {
      not prevent_match([measure], wanted, lots)
        and if @measures.has(measure) {
          not prevent_match(@measures.filter(other => other != measure), wanted, lots)
        }
    }
  }
}

pub fn explain(wanted: Wanted, lots: [Lot]) -> Obstacle {
  proved require not blend.can_fill(wanted, lots)
  claim result.is_true_of(wanted, lots)

  // A measure that the buyer left open is never blamed.
  claim every measure in result.measures { wanted.limits.on(measure) != Range { min: 0, max: 100 } }

  if not can_meet(wanted, [], lots) {
    message = "No three safe, tested lots hold {wanted.bags.with_noun("bag", "bags")} between them."
    return Obstacle { reason: :too_few_bags, measures: [], message }
  }

  alone = Measure.all.filter(measure => not can_meet(wanted, [measure], lots))
  if not alone.is_empty() {
    message = "No blend is within the limits on {names(alone, "or")}."
    proof each_prevents(alone, wanted, lots)
    return Obstacle { reason: :out_of_reach, measures: alone, message }
  }

  together: [Measure] = pairs.first_where(pair => not can_meet(wanted, pair, lots)) else Measure.all
  message = "No blend is within the limits on {names(together, "and")} at once."
  proof all_are_needed(together, wanted, lots)
  Obstacle { reason: :conflict, measures: copy together, message }
}

// Whether some blend would do, if the buyer only cared about these measures.
fn can_meet(wanted: Wanted, measures: [Measure], lots: [Lot]) -> Bool {
  claim result == not prevent_match(measures, wanted, lots)

  search.has_blend(Wanted { bags: wanted.bags, limits: wanted.limits.only(measures) }, lots)
}

fn names(measures: [Measure], conjunction: Str) -> Text {
  words = measures.map(measure => measure.name)
  if words is [first, second, third] { return "{first}, {second} {conjunction} {third}" }
  words.join(" {conjunction} ")
}
