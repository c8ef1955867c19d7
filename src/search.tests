import ./large_model
import ./model
import ./obstacle
import ./quality { Range }
import ./samples { at_least, at_most, days_ago, lot, order }
import ./sheet

// Each lot's id and bags, or nothing if there's no blend.
fn drawn(wanted: Wanted, lots: [Lot]) -> List<(Int, Int)> {
  found = best_blend(wanted, lots) else return []
  found.draws.map(draw => (draw.lot.id, Int(draw.bags)))
}

const dry_enough = order(10, moisture: at_most(13))

test "of two lots that are alike, the older goes first" {
  expect drawn(dry_enough, [lot(1, 10), lot(2, 10, age: 1)]) == [(2, 10)]
  expect drawn(dry_enough, [lot(1, 10), lot(2, 4, age: 1)]) == [(1, 6), (2, 4)]
}

test "the best flour is saved for a stricter order" {
  lots = [lot(1, 10, moisture: 10, age: 5), lot(2, 10, moisture: 12.5)]
  expect drawn(dry_enough, lots) == [(2, 10)]
  expect drawn(order(10, moisture: at_most(10)), lots) == [(1, 10)]
}

test "a point to spare is worth ten days" {
  plain = lot(1, 10, moisture: 13)
  expect drawn(dry_enough, [plain, lot(2, 10, moisture: 12, age: 9)]) == [(1, 10)]
  expect drawn(dry_enough, [plain, lot(2, 10, moisture: 12, age: 11)]) == [(2, 10)]
}

test "the best flour is saved on the measures that a buyer leaves open" {
  (best, plain) = each((1, 2), (2, 1))
  lots = [lot(best, 20, each(12, 12.10), 84, 1), lot(plain, 20, 12, 66, 3.5)]
  expect drawn(order(20, at_most(13)), lots.sorted_by(one => one.id)) == [(plain, 20)]
}

test "an order with no limits gets the plainest flour" {
  expect drawn(order(20), [lot(1, 20, 9, 84, 1), lot(2, 20, 14, 66, 3.5)]) == [(2, 20)]
}

test "an order that leaves only fiber open gets the more fibrous flour" {
  lots = [lot(1, 20, fiber: 1), lot(2, 20, fiber: 3)]
  expect drawn(order(10, at_most(13), at_least(70)), lots) == [(2, 10)]
}

test "a point on an open measure is worth ten days too" {
  plain = lot(2, 20, starch: 75)
  expect drawn(dry_enough, [lot(1, 20, starch: 76, age: 9), plain]) == [(2, 10)]
  expect drawn(dry_enough, [lot(1, 20, starch: 76, age: 11), plain]) == [(1, 10)]
}

test "open measures decide which dry lot is stretched" {
  lots = [lot(1, 40, 10, 84, 1), lot(2, 40, 10, 70, 2), lot(3, 25, 15, 70, 2)]
  expect drawn(order(30, at_most(13)), lots) == [(2, 12), (3, 18)]
}

test "starch with only a maximum isn't open, and counts from that maximum" {
  lots = [lot(1, 20, starch: 79), lot(2, 20, starch: 66)]
  expect drawn(order(10, starch: at_most(80)), lots) == [(1, 10)]
}

// This is the owner's one exception to using plainer flour first, and what it can cost.
test "a lone cap on any measure takes the better flour, though a stricter order needs it" {
  (better, capped, strict) = each(
    (lot(1, 10, moisture: 10), order(10, moisture: at_least(9)), order(10, moisture: at_most(11))),
    (lot(1, 10, starch: 79), order(10, starch: at_most(80)), order(10, starch: at_least(78))),
    (lot(1, 10, fiber: 1), order(10, fiber: at_least(0.5)), order(10, fiber: at_most(1.5))),
  )
  plain = lot(2, 10)
  expect drawn(capped, [plain]) == [(2, 10)] and drawn(strict, [plain]) == []
  expect drawn(capped, [better, plain]) == [(1, 10)] and drawn(strict, [better]) == [(1, 10)]
}

test "good flour is stretched with flour that would fail alone" {
  expect drawn(dry_enough, [lot(1, 10, moisture: 10), lot(2, 10, moisture: 15)]) == [(1, 4), (2, 6)]
}

test "a single lot wins a tie with a blend" {
  lots = [lot(1, 10, moisture: 12), lot(2, 10, moisture: 14), lot(3, 10, moisture: 13)]
  expect drawn(dry_enough, lots) == [(3, 10)]
}

test "three lots make up for each other" {
  lots = [lot(1, 9, 14, 76, 1), lot(2, 9, 11, 73, 1), lot(3, 9, 11, 76, 4)]
  expect drawn(order(9, at_most(12), at_least(75), at_most(2)), lots) == [(1, 3), (2, 3), (3, 3)]
}

test "a blend that needs part of a bag isn't one" {
  (lots, exactly) = ([lot(1, 9, moisture: 11), lot(2, 9, moisture: 13)], Range { min: 12, max: 12 })
  expect drawn(order(4, exactly), lots) == [(1, 2), (2, 2)]
  expect drawn(order(5, exactly), lots) == []
}

test "the most bags and the widest values don't overflow" {
  lots = [
    lot(1, 10_000, 0, 100, 0, age: 700_000),
    lot(2, 10_000, 100, 0, 0, age: -2_900_000),
    lot(3, 10_000, 0, 0, 100),
  ]
  third = Range { min: 33.33, max: 33.34 }
  expect drawn(order(10_000, third, third, third), lots) == [(1, 3_334), (2, 3_333), (3, 3_333)]
}

test "the one blend that works is found among 500 lots" {
  var lots = List.filled_by(497, id => {
    lot(id, 50, Percent.units(1_500 + id), Percent.units(7_000 - id * 7 % 500), 5, age: id % 90)
  })

  lots.append([lot(500, 3, 14, 76, 1), lot(501, 3, 11, 73, 1), lot(502, 3, 11, 76, 4)])
  found = drawn(order(9, at_most(12), at_least(75), at_most(2)), lots)
  expect found == [(500, 3), (501, 3), (502, 3)]
}

// Every blend with exactly 78 of starch ties here, and there are far too many to try.
test "an order is matched in time from 3,000 lots whose measures go together" {
  lots = List.filled_by(3_000, id => {
    (moisture, fiber) = (Percent.units(900 + id * 7 % 601), Percent.units(100 + id * 11 % 301))
    lot(id, 50, moisture, 92 - moisture - fiber, fiber)
  })

  found = drawn(order(30, starch: at_least(78)), lots)
  expect found.size == 1 and lots[found[0].0].results.starch == 78
}

test "each range that has both ends gets a band" {
  (moisture, fiber) = (Range { min: 11, max: 13 }, Range { min: 1, max: 1.5 })
  limits = limits_set(order(10, moisture, at_least(70), fiber).limits)
  sources = [lot(1, 10, 10, 78, 1), lot(2, 10, 14, 71, 3)].map(one => as_source(one, limits))
  found = gaps.bands(groups.tree(sources), sources)
  expect found.map(band => (limits[band.limit].measure, band.width))
    == [(:moisture, 200), (:fiber, 50)]
}

// These four have no `set_time_limit`, so they fail if they take too long.
test "an order that needs a bag of the one odd lot among 1,200 round ones is matched in time" {
  round = List.filled_by(1_200, n => {
    (moisture, starch, fiber) = (10 + n % 5, 70 + n % 9, 1 + n % 3)
    lot(n, 40, Percent(moisture), Percent(starch), Percent(fiber), age: n % 91)
  })

  found = drawn(order(25, Range { min: 12.5, max: 12.5 }), round + [lot(1_200, 40, 12.5, 74, 2)])
  older: List<List<(Int, Int)>> = [
    [(272, 18), (909, 6)],
    [(90, 9), (909, 15)],
    [(909, 15), (1_000, 9)],
    [(181, 12), (909, 12)],
    [(909, 12), (1_091, 12)],
  ]
  expect older.any(pair => found == pair + [(1_200, 1)])
}

test "an order that two grades only meet with half a bag is refused in time, until a third comes" {
  graded = List.filled_by(1_000, n => {
    if n % 2 == 0 { lot(n, 40, 10, 78, age: n % 90) } else { lot(n, 40, 14, 70, age: n % 90) }
  })

  wanted = order(33, Range { min: 12, max: 13 }, at_least(74))
  expect drawn(wanted, graded) == []
  why = obstacle.explain(wanted, graded)
  expect why.reason == :conflict and why.measures == [:moisture, :starch]

  found = best_blend(wanted, graded + [lot(1_000, 40, 12.5, 76)]) else panic("there's a blend")
  expect found.draws.map(draw => (draw.lot.delivered_on, Int(draw.bags))).sorted()
    == [(days_ago(89), 16), (days_ago(88), 16), (days_ago(0), 1)]
  expect found.draws[2].lot.id == 1_000
  expect sheet.for_blends([found]).whole.value.averages
    == quality.Results { moisture: 12.02, starch: 74.06, fiber: 2 }
}

test "an odd lot is found in time among round ones that are nearly all of different grades" {
  round = List.filled_by(1_200, n => {
    (moisture, starch) = (Percent.units(900 + 10 * (n % 61)), Percent.units(7_000 + 10 * (n % 97)))
    lot(n, 40, moisture, starch, age: n % 91)
  })

  wanted = order(25, Range { min: 12.25, max: 12.25 }, at_least(72))
  expect drawn(wanted, round + [lot(1_200, 40, 12.25, 74)]).last() == (1_200, 1)
}

test "any narrow order is answered in time from 2,000 lots that are round or in a few grades" {
  (wanted, lots) = large_model.graded_world(u64(each(0..100)), 2_000)
  expect best_blend(wanted, lots) is not none
    or obstacle.explain(wanted, lots).reason != :too_few_bags
}

// The search's blend as the model writes one, with a count of bags for each lot.
fn chosen_counts(wanted: Wanted, lots: [Lot]) -> List<Int>? {
  found = drawn(wanted, lots)
  if found.is_empty() { return none }
  lots.map(one => found.sum(((id, bags)) => if id == one.id { bags } else { 0 }))
}

fn agrees_with_model(seed: u64) {
  (wanted, lots) = model.small_world(seed)
  (fitting, found) = (model.all_blends(wanted, lots), chosen_counts(wanted, lots))
  expect (found is none) == fitting.is_empty()

  counts = found else return
  expect fitting.has(counts)
  ranks = fitting.map(other => model.rank(wanted, lots, other))
  expect ranks.min() == model.rank(wanted, lots, counts)
}

test "finds a blend whenever there is one, and none is better" (seed: u64) {
  agrees_with_model(seed)
}

test "agrees with the model on the same 2,000 worlds each time" {
  set_time_limit(120s)
  for seed in 0..2_000 { agrees_with_model(u64(seed)) }
}

test "the model for large stocks agrees with trying every count of bags" {
  set_time_limit(120s)
  for seed in 0..1_000 {
    (wanted, lots) = model.small_world(u64(seed))
    ranks = model.all_blends(wanted, lots).map(counts => model.rank(wanted, lots, counts))
    expect large_model.best_rank(wanted, lots) == ranks.min()
  }
}

// Returns how many lots the best blend has, which is 0 if there's none.
fn agrees_with_large_model(world: (Wanted, List<Lot>)) -> Int {
  (wanted, lots) = world
  best = large_model.best_rank(wanted, lots)
  expect chosen_counts(wanted, lots).map(counts => model.rank(wanted, lots, counts)) == best
  expect has_blend(wanted, lots) == (best is not none)
  best.map(((_, used)) => used) else 0
}

test "finds the best blend among 30 lots of real sizes" (seed: u64) {
  set_time_limit(120s)
  _ = agrees_with_large_model(large_model.real_world(seed, 30))
}

test "finds the best blend among 100 to 300 lots of real sizes" {
  set_time_limit(5m)
  sizes = List.filled(60, 100) + List.filled(12, 200) + List.filled(4, 300)
  used = List.filled_by(sizes.size, seed => {
    agrees_with_large_model(large_model.real_world(u64(seed), sizes[seed]))
  })

  expect Set.of(used) == Set.of([0, 1, 2, 3])
}

test "finds the best blend among 60 lots that are round or in a few grades" {
  set_time_limit(5m)
  used =
    List.filled_by(300, seed => agrees_with_large_model(large_model.graded_world(u64(seed), 60)))
  expect Set.of(used) == Set.of([0, 1, 2, 3])
}

// The proofs say nothing of a search that overflows, so this takes any numbers that the routes do.
type DaysInCentury = Int where 0 <= it <= 36_500
data AnyLot { bags: blend.BagsLeft, results: quality.Results, age: DaysInCentury }

test "finds the best blend for any results, limits, dates and numbers of bags" (
  wanted: Wanted,
  delivered: [AnyLot; 5],
) {
  set_time_limit(120s)
  lots = List.filled_by(delivered.size, id => {
    Lot { ..lot(id, delivered[id].bags, age: delivered[id].age), results: delivered[id].results }
  })

  _ = agrees_with_large_model((wanted, lots))
}

// Sets the chosen blend beside each blend that fills the same order, in many small worlds.
fn for_each_rival(compare: fn(Wanted, [Lot], [Int], [Int])) {
  for seed in 2_000..3_000 {
    (wanted, lots) = model.small_world(u64(seed))
    found = chosen_counts(wanted, lots)
    for rival in model.all_blends(wanted, lots) {
      chosen = found else panic("an order that could be filled was turned away")
      compare(wanted, lots, chosen, rival)
    }
  }
}

test "no blend beats the chosen one on age or on quality to spare, and is as good on the other" {
  set_time_limit(120s)
  for_each_rival((wanted, lots, chosen, rival) => {
    saved =
      model.quality_to_spare(wanted, lots, chosen) - model.quality_to_spare(wanted, lots, rival)
    older_by = model.age(lots, rival) - model.age(lots, chosen)
    expect saved < 0 or older_by < 0 or (saved, older_by) == (0, 0)
  })
}

// This looks only at the flour, so it doesn't share a mistake in how quality to spare is counted.
test "flour that's older, plainer or nearer a lone cap is never passed over" {
  set_time_limit(120s)
  for_each_rival((wanted, lots, chosen, rival) => {
    (used, instead) = (model.sums(wanted, lots, chosen), model.sums(wanted, lots, rival))
    var savings: List<Int> = [model.age(lots, rival) - model.age(lots, chosen)]
    for at, measure in Measure.all {
      (range, rise) = (used[at].0, instead[at].1 - used[at].1)
      plainer_by = if measure == :starch { -rise } else { rise }

      // If a measure's one limit caps how good it may be, flour that's nearer the cap goes first.
      is_only_capped = (range.min > 0, range.max < 100) == (measure != :starch, measure == :starch)
      savings.push(if is_only_capped { -plainer_by } else { plainer_by })
    }

    expect savings.any(saved => saved < 0) or savings.all(saved => saved == 0)
  })
}
