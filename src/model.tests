// A slow, plain version of the search, written from the spec and NOTES.md, and the small worlds to
// try it on. It tries every count of bags from every lot, and calls none of the code that it
// checks.
import random
import ./blend { Lot, Verdict, Wanted }
import ./quality { Percent, Range }
import ./samples { days_ago, lot, order }

pub fn is_safe(one: Lot) -> Bool {
  one.checks.size > 0 and one.checks.all(verdict => verdict == :passed)
}

// Every way to draw `bags` from at most `room` safe lots, as a count for each lot.
pub fn all_draws(lots: [Lot], bags: Int, room: Int = 3) -> List<List<Int>> {
  if lots.is_empty() {
    return if bags == 0 { [[]] } else { [] }
  }

  most = if is_safe(lots[0]) and room > 0 { min(bags, lots[0].bags_left) } else { 0 }
  var ways = List<List<Int>>()
  for taken in 0..=most {
    for rest in all_draws(lots[1..], bags - taken, room - min(taken, 1)) {
      ways.push([taken] + rest)
    }
  }

  ways
}

fn total(lots: [Lot], counts: [Int], per_bag: fn(Lot) -> Int) -> Int {
  var sum = 0
  for at, each_lot in lots { sum += counts[at] * per_bag(each_lot) }
  sum
}

// For moisture, starch and fiber: the buyer's range, and the sum over the blend's bags.
pub fn sums(wanted: Wanted, lots: [Lot], counts: [Int]) -> List<(Range, Int)> {
  [
    (wanted.limits.moisture, total(lots, counts, one => one.results.moisture.units)),
    (wanted.limits.starch, total(lots, counts, one => one.results.starch.units)),
    (wanted.limits.fiber, total(lots, counts, one => one.results.fiber.units)),
  ]
}

// Whether the blend is in range for moisture, for starch and for fiber.
pub fn in_range(wanted: Wanted, lots: [Lot], counts: [Int]) -> List<Bool> {
  sums(wanted, lots, counts).map(((range, sum)) => {
    range.min.units * wanted.bags <= sum and sum <= range.max.units * wanted.bags
  })
}

// Every blend that fills the order.
pub fn all_blends(wanted: Wanted, lots: [Lot]) -> List<List<Int>> {
  all_draws(lots, wanted.bags).filter(counts => not in_range(wanted, lots, counts).has(false))
}

// What an order's next batch has to be, once `mixed` of its bags are in earlier ones.
pub fn next_batch(whole: Wanted, batch_bags: Int, mixed: Int) -> Wanted {
  Wanted { bags: min(batch_bags, whole.bags - mixed), limits: whole.limits }
}

// In hundredths of a point, added over the blend's bags.
pub fn quality_to_spare(wanted: Wanted, lots: [Lot], counts: [Int]) -> Int {
  var spare = 0
  for at, (range, sum) in sums(wanted, lots, counts) {
    (over_min, under_max) =
      (sum - range.min.units * wanted.bags, range.max.units * wanted.bags - sum)
    spare += match (range.min != 0, range.max != 100) {
      (true, false) => over_min
      (false, true) => under_max
      (true, true) | (false, false) => if at == 1 { over_min } else { under_max }
    }
  }

  spare
}

// In days, added over the blend's bags.
pub fn age(lots: [Lot], counts: [Int]) -> Int {
  total(lots, counts, one => days_ago(0).day_number() - one.delivered_on.day_number())
}

// Lower is better: quality to spare less age, and then the number of lots.
pub fn rank(wanted: Wanted, lots: [Lot], counts: [Int]) -> (Int, Int) {
  (quality_to_spare(wanted, lots, counts) - 10 * age(lots, counts), counts.count(bags => bags > 0))
}

// Values are few and close together, so that ties and near misses are common.
fn near(edit rng: random.Rng, middle: Int, step: Int) -> Percent {
  Percent.units(middle + step * (rng.below(9) - 4))
}

fn some_range(edit rng: random.Rng, middle: Int, step: Int) -> Range {
  (a, b) = (near(edit rng, middle, step), near(edit rng, middle, step))
  match rng.below(5) {
    0 | 1 => Range {}
    2 => Range { min: min(a, b) }
    3 => Range { max: max(a, b) }
    else => Range { min: min(a, b), max: max(a, b) }
  }
}

pub fn small_world(seed: u64) -> (Wanted, List<Lot>) {
  var rng = random.new(seed), lots = List<Lot>()
  (step, ages) = ([1, 7, 50][rng.below(3)], [1, 3, 40][rng.below(3)])
  lab_step = step * (1 + rng.below(2))  // A limit may fall between the values that the lab reports.
  for id in 0..rng.below(11) {
    checks: List<Verdict> = match rng.below(12) {
      0 => []
      1 => [:failed, :passed]
      else => [:passed]
    }

    made = lot(
      id,
      rng.below(7),
      near(edit rng, 1_200, lab_step),
      near(edit rng, 7_500, lab_step),
      near(edit rng, 500, lab_step),
      rng.below(ages),
    )
    lots.push(Lot { ..made, checks })
  }

  wanted = order(
    1 + rng.below(12),
    some_range(edit rng, 1_200, step),
    some_range(edit rng, 7_500, step),
    some_range(edit rng, 500, step),
  )
  (wanted, lots)
}
