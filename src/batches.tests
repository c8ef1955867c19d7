import ./model
import ./samples { at_most, lot, order }

fn sizes(bags: Bags, batch_bags: Bags) -> List<Int> {
  of(order(bags), batch_bags).map(batch => Int(batch.bags))
}

test "every batch is full, except that the last has whatever remains" {
  expect sizes(90, 50) == [50, 40] and sizes(100, 50) == [50, 50] and sizes(101, 50) == [50, 50, 1]
  expect sizes(30, 50) == [30] and sizes(50, 50) == [50]
}

// The bags that each batch takes from each lot.
fn counts(blends: [Blend], lots: [Lot]) -> List<List<Int>> {
  blends.map(found => {
    lots.map(from => found.draws.filter(draw => draw.lot.id == from.id).sum(draw => draw.bags))
  })
}

test "a batch takes the best blend for itself, even if that leaves none for the next" {
  lots = [lot(1, 10, moisture: 10, age: 60), lot(2, 10, moisture: 14)]
  :stopped(blends, why) = plan(of(order(20, at_most(12)), 10), lots) else panic("it should stop")
  expect counts(blends, lots) == [[10, 0]] and why.measures == [:moisture]
}

test "each batch is the model's best of what's left, and a plan only stops where the model does" {
  set_time_limit(120s)
  var completed = 0, stopped = 0
  for seed in 0..2_000 {
    (one, lots) = model.small_world(u64(seed))
    (whole, batch_bags) = (Wanted { ..one, bags: one.bags + seed % 7 }, 1 + seed % 5)
    made = plan(of(whole, batch_bags), lots)
    chosen = match made {
      :complete(blends) | :stopped(blends, _) => blends
    }

    var left = copy lots, possible = 0
    for taken in counts(chosen, lots) {
      batch = model.next_batch(whole, batch_bags, possible)
      ways = model.all_blends(batch, left)
      expect ways.has(taken)
      expect ways.all(way => model.rank(batch, left, taken) <= model.rank(batch, left, way))
      for at, bags in taken { left[at].bags_left -= bags }
      possible += batch.bags
    }

    if made is :stopped(_, why) {
      batch = model.next_batch(whole, batch_bags, possible)
      expect model.all_blends(batch, left).is_empty() and why == obstacle.explain(batch, left)
      if possible == 0 { continue }

      // Sales can offer the smaller load.
      expect plan(of(Wanted { ..whole, bags: possible }, batch_bags), lots) == :complete(chosen)
      stopped += 1
    } else {
      expect possible == whole.bags
      if chosen.size > 1 { completed += 1 }
    }
  }

  expect completed >= 100 and stopped >= 100
}
