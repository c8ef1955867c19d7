// Says why no blend fills an order.
import json { Json }
import ./blend { Lot, Wanted }
import ./quality { Limits, Measure }
import ./search

pub type Reason =
  | too_few_bags  // No three safe lots hold enough, whatever their quality.
  | out_of_reach  // Each of the measures prevents a match by itself.
  | conflict      // Any of the measures can be met, but not all of them together.

pub data Obstacle is Json { reason: Reason, measures: List<Measure>, message: Text }

const pairs: List<List<Measure>> = [[:moisture, :starch], [:moisture, :fiber], [:starch, :fiber]]

// Call this only if no blend fills the order. A conflict names as few measures as it can.
pub fn explain(wanted: Wanted, lots: [Lot]) -> Obstacle {
  if not can_meet(wanted, [], lots) {
    message = "No three safe, tested lots hold {wanted.bags.with_noun("bag", "bags")} between them."
    return Obstacle { reason: :too_few_bags, measures: [], message }
  }

  alone = Measure.all.filter(measure => not can_meet(wanted, [measure], lots))
  if not alone.is_empty() {
    message = "No blend is within the limits on {names(alone, "or")}."
    return Obstacle { reason: :out_of_reach, measures: alone, message }
  }

  together: [Measure] = pairs.first_where(pair => not can_meet(wanted, pair, lots)) else Measure.all
  message = "No blend is within the limits on {names(together, "and")} at once."
  Obstacle { reason: :conflict, measures: copy together, message }
}

// Whether some blend would do, if the buyer only cared about these measures.
fn can_meet(wanted: Wanted, measures: [Measure], lots: [Lot]) -> Bool {
  search.has_blend(Wanted { bags: wanted.bags, limits: wanted.limits.only(measures) }, lots)
}

fn names(measures: [Measure], conjunction: Str) -> Text {
  words = measures.map(measure => measure.name)
  if words is [first, second, third] { return "{first}, {second} {conjunction} {third}" }
  words.join(" {conjunction} ")
}
