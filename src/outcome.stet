// What a match or a fill answers: a mixing sheet, or why there's none.
import format { Flat }
import json { Json }
import ./blend { Blend }
import ./obstacle { Obstacle }
import ./orders { Order }
import ./sheet { Sheet }

pub type Outcome = blend(Sheet) | no_match(Refusal)
pub Outcome is Json { tag = :member("outcome") }

// The last two are only for an order that has `batch_bags`.
pub data Refusal { why: Flat<Obstacle>, batch: Int? = none, bags_possible: Int? = none }

pub fn refusal(order: Order, earlier: [Blend], why: Obstacle) -> Refusal {
  claim result.why.value.reason == why.reason and result.why.value.measures == why.measures
  claim if order.batch_bags is none {
    result.batch is none and result.bags_possible is none
  } else {
    result.batch is some(number)
      and number == earlier.size + 1
      and result.bags_possible is some(possible)
      and possible == earlier.sum(found => found.wanted.bags)
  }

  if order.batch_bags is none { return Refusal { why: Flat(why) } }
  (batch, bags) = (earlier.size + 1, earlier.sum(found => found.wanted.bags))
  stop = "Batch {batch} can't be made, with {bags.with_noun("bag", "bags")} possible before it."
  told = Obstacle { ..why, message: "{stop} {why.message}" }
  Refusal { why: Flat(told), batch, bags_possible: bags }
}
