// A second plain search, for stocks that are too large to try bag by bag, and stocks of that size.
// It goes through every set of up to three lots, and calls none of the code that it checks.
import random
import ./blend { Lot, Verdict, Wanted }
import ./model
import ./quality { Measure, Percent, Range, Results }
import ./samples { lot, order }

// One bag of a lot. `room` is how far it's inside each end of each of the buyer's ranges.
data Bag { cost: Int, room: [Int; 6], left: Int }

fn bag_of(wanted: Wanted, from: Lot) -> Bag {
  one_bag = Wanted { ..wanted, bags: 1 }
  var room = [0; 6]
  for at, (range, value) in model.sums(one_bag, [from], [1]) {
    (room[2 * at], room[2 * at + 1]) = (value - range.min.units, range.max.units - value)
  }

  Bag { cost: model.rank(one_bag, [from], [1]).0, room, left: from.bags_left }
}

// The least cost of `taken` bags of `first`, with `rest` more from the other two. Either may give
// none. `cheap` mustn't cost more than `dear`, so it gives as many as it can.
fn least_cost(first: Bag, taken: Int, cheap: Bag, dear: Bag, rest: Int) -> Int? {
  var fewest = max(0, rest - dear.left), most = min(rest, cheap.left)
  for end in 0..6 {
    room = taken * first.room[end] + rest * dear.room[end]
    gain = cheap.room[end] - dear.room[end]
    if gain > 0 { fewest = max(fewest, (-room).ceil_div(gain)) }
    if gain < 0 { most = min(most, room.floor_div(-gain)) }
    if fewest > most or (gain == 0 and room < 0) { return none }
  }

  taken * first.cost + most * cheap.cost + (rest - most) * dear.cost
}

fn keep_lower(edit best: (Int, Int)?, cost: Int?, lots: Int) {
  rank = (cost else return, lots)
  best = min(best else rank, rank)
}

// The lowest `model.rank` of any blend that fills the order. A split in which a lot gives no bags
// is counted as having too many lots, but it also comes up without that lot.
pub fn best_rank(wanted: Wanted, lots: [Lot]) -> (Int, Int)? {
  bags = lots.filter(model.is_safe).map(one => bag_of(wanted, one)).sorted_by(bag => bag.cost)
  var best: (Int, Int)? = none
  for k, dear in bags {
    if dear.left >= wanted.bags and dear.room.all(room => room >= 0) {
      keep_lower(edit best, wanted.bags * dear.cost, 1)
    }

    for j, cheap in bags[..k] {
      keep_lower(edit best, least_cost(cheap, 0, cheap, dear, wanted.bags), 2)

      // If these two both miss an end, only a lot that meets it can make up for them.
      missed = List.filled_by(6, end => end).filter(end => max(cheap.room[end], dear.room[end]) < 0)
      for first in bags[..j] {
        if missed.any(end => first.room[end] < 0) { continue }
        for taken in max(1, wanted.bags - cheap.left - dear.left)..=min(first.left, wanted.bags) {
          keep_lower(edit best, least_cost(first, taken, cheap, dear, wanted.bags - taken), 3)
        }
      }
    }
  }

  best
}

// In hundredths of a point, as are `low` and `high`.
fn between(edit rng: random.Rng, low: Int, high: Int, step: Int) -> Percent {
  Percent.units(low + step * rng.below((high - low) / step + 1))
}

fn some_range(edit rng: random.Rng, low: Int, high: Int) -> Range {
  step = [1, 10, 50][rng.below(3)]
  (a, b) = (between(edit rng, low, high, step), between(edit rng, low, high, step))
  match rng.below(8) {
    0 | 1 => Range {}
    2 | 3 => Range { min: a }
    4 | 5 => Range { max: a }
    6 => Range { min: min(a, b), max: max(a, b) }
    else => Range { min: a, max: a }
  }
}

// Lots of 8 to 60 bags, with results that are exact or round, from one day, a week or a season.
pub fn real_world(seed: u64, size: Int) -> (Wanted, List<Lot>) {
  var rng = random.new(seed), lots = List<Lot>()
  (step, ages) = ([1, 10, 50][rng.below(3)], [1, 7, 120][rng.below(3)])
  for id in 0..size {
    checks: List<Verdict> = match rng.below(20) {
      0 => []
      1 => [:passed, :failed]
      else => [:passed]
    }

    made = lot(
      id,
      8 + rng.below(53),
      between(edit rng, 900, 1_500, step),
      between(edit rng, 6_500, 8_500, step),
      between(edit rng, 100, 400, step),
      rng.below(ages),
    )
    lots.push(Lot { ..made, checks })
  }

  wanted = order(
    1 + rng.below([20, 100, 185][rng.below(3)]),
    some_range(edit rng, 900, 1_500),
    some_range(edit rng, 6_500, 8_500),
    some_range(edit rng, 100, 400),
  )
  (wanted, lots)
}

fn some_results(edit rng: random.Rng, step: Int) -> Results {
  Results {
    moisture: between(edit rng, 900, 1_500, step),
    starch: between(edit rng, 6_500, 8_500, step),
    fiber: between(edit rng, 100, 400, step),
  }
}

// Lots whose results are round or fall in a few grades, apart from a few. The order's limits are
// about halfway between two lots, and pin one or two measures, so whole bags often just miss them.
pub fn graded_world(seed: u64, size: Int) -> (Wanted, List<Lot>) {
  var rng = random.new(seed), grades = List<Results>(), lots = List<Lot>()
  (count, step) = [(2, 1), (3, 1), (5, 10), (size, 10), (size, 50), (size, 100)][rng.below(6)]
  for _ in 0..count { grades.push(some_results(edit rng, step)) }

  (odd_lots, ages, sizes) = (rng.below(5), [7, 90][rng.below(2)], [1, 53][rng.below(2)])
  for id in 0..size {
    results = if id < odd_lots { some_results(edit rng, 5) } else { grades[rng.below(count)] }
    lots.push(Lot { ..lot(id, 60 - rng.below(sizes), age: rng.below(ages)), results })
  }

  pinned = rng.below(3)
  (one, other) = (grades[rng.below(count)], grades[rng.below(count)])
  var ranges = List<Range>()
  for at, measure in Measure.all {
    halfway = (one.of(measure).units + other.of(measure).units) / 2
    middle = Percent.units(halfway + rng.below(2) * step / 4)
    others = [
      Range {},
      Range { min: middle },
      Range { max: middle },
      Range { min: middle, max: middle + 1 },
    ]
    is_pinned = at == pinned or (at == (pinned + 1) % 3 and rng.below(3) == 0)
    ranges.push(if is_pinned { Range { min: middle, max: middle } } else { others[rng.below(4)] })
  }

  (order(1 + rng.below([40, 120][rng.below(2)]), ranges[0], ranges[1], ranges[2]), lots)
}
