import ./model
import ./samples { at_least, at_most, lot, order }

const usual = order(10, at_most(12), at_least(75), at_most(2))

fn blamed(wanted: Wanted, lots: [Lot]) -> (Reason, List<Measure>) {
  expect search.best_blend(wanted, lots) is none
  obstacle = explain(wanted, lots)
  (obstacle.reason, obstacle.measures)
}

test "no measure is blamed when the bags aren't there" {
  expect blamed(usual, []) == (:too_few_bags, [])
  expect blamed(usual, [lot(1, 3), lot(2, 3), lot(3, 3), lot(4, 3)]) == (:too_few_bags, [])
  expect blamed(usual, [Lot { ..lot(1, 50), checks: [] }]) == (:too_few_bags, [])
}

test "each measure that's out of reach is named" {
  expect blamed(usual, [lot(1, 10, fiber: 3)]) == (:out_of_reach, [:fiber])
  expect blamed(usual, [lot(1, 10, 13, 70)]) == (:out_of_reach, [:moisture, :starch])
  expect explain(usual, [lot(1, 10, 13, 70)]).message
    == "No blend is within the limits on moisture or starch."
  expect explain(usual, [lot(1, 10, 13, 70, 3)]).message
    == "No blend is within the limits on moisture, starch or fiber."
}

test "a measure is out of reach if there's too little of the good flour" {
  lots = [lot(1, 2, moisture: 11), lot(2, 10, moisture: 13)]
  expect blamed(usual, lots) == (:out_of_reach, [:moisture])
}

test "measures that pull against each other are named together" {
  expect blamed(usual, [lot(1, 10, moisture: 13), lot(2, 10, fiber: 3)])
    == (:conflict, [:moisture, :fiber])
  expect blamed(usual, [lot(1, 10, moisture: 13), lot(2, 10, starch: 74), lot(3, 10, fiber: 3)])
    == (:conflict, [:moisture, :starch, :fiber])
}

// For each way to draw the bags, the measures that it gets within range.
fn measures_met(wanted: Wanted, lots: [Lot]) -> List<List<Measure>> {
  model.all_draws(lots, wanted.bags).map(counts => {
    met = model.in_range(wanted, lots, counts)
    Measure.all.filter(measure => met[Int(measure)])
  })
}

test "what's blamed prevents a match, and nothing is blamed needlessly" {
  set_time_limit(120s)
  var seen = Set<Reason>()
  for seed in 0..2_000 {
    (wanted, lots) = model.small_world(u64(seed))
    ways = measures_met(wanted, lots)
    expect search.has_blend(wanted, lots) == ways.any(met => met.size == 3)
    if ways.any(met => met.size == 3) { continue }

    (reason, measures) = blamed(wanted, lots)
    seen.add(reason)
    expect (reason == :too_few_bags) == ways.is_empty()
    never_met = Measure.all.filter(measure => not ways.any(met => met.has(measure)))
    match reason {
      :too_few_bags => expect measures.is_empty()
      :out_of_reach => expect measures == never_met and not measures.is_empty()
      :conflict => {
        expect never_met.is_empty()
        expect not ways.any(met => measures.all(measure => met.has(measure)))
        for dropped in measures {
          expect ways.any(met => measures.all(measure => measure == dropped or met.has(measure)))
        }
      }
    }
  }

  expect seen.size == 3
}
