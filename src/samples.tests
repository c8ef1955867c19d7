// Short ways to write lots and orders in tests.
import time { Date }
import ./blend { Bags, BagsLeft, Lot, Member, Wanted }
import ./quality { Limits, Percent, Range, Results }

pub fn days_ago(days: Int) -> Date {
  Date { year: 2027, month: 3, day: 1 }.plus_days(-days) else panic("that's a date")
}

// A lot that has passed its safety check.
pub fn lot(
  id: Int,
  bags_left: BagsLeft,
  moisture: Percent = 12,
  starch: Percent = 75,
  fiber: Percent = 2,
  age: Int = 0,
) -> Lot {
  Lot {
    id,
    member: Member { id, name: "member {id}" },
    delivered_on: days_ago(age),
    bags_left,
    results: Results { moisture, starch, fiber },
    checks: [:passed],
  }
}

pub fn order(
  bags: Bags,
  moisture: Range = Range {},
  starch: Range = Range {},
  fiber: Range = Range {},
) -> Wanted {
  Wanted { bags, limits: Limits { moisture, starch, fiber } }
}

pub fn at_most(max: Percent) -> Range { Range { max } }
pub fn at_least(min: Percent) -> Range { Range { min } }
