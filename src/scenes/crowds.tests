// Fills that come at once, wait for their turns or repeat each other.
import keys { KeyChecks }
import tasks
import server/scenarios { Reply, checkpoint, set_peer, wait }
import ./helpers/api {
  add_member, admin, all_bags_left, bags_left, correct, fill, moisture_to_12, place, stock_lot,
}
import ./helpers/by_hand { fill_by_hand }
import ./helpers/overlap { held_up }
import /src/main { fake_keys, with_server }

with scenarios
with Keys, KeyChecks = fake_keys()

test "orders that are filled at once share out the stock, and take no more than there is" {
  with_server(() => {
    ada = add_member("Adaeze")
    for age in [28, 27, 26] { _ = stock_lot(ada, 10, "12", age) }
    for _ in 0..6 { _ = place(admin(), 7) }
    statuses = tasks.map_index(6, at => fill(admin(), at + 1).status())
    expect statuses.sorted() == [200, 200, 200, 200, 422, 422]
    expect (bags_left(1), bags_left(2), bags_left(3)) == (0, 0, 2)
  })
}

// A real server turns fills away if they use too much CPU time. Here their work is counted by their
// calls to the database, since each search reads the stock.
fn fills_without_waste(orders: Int, lot_bags: Int, order_bags: Int) {
  with_server(() => {
    ada = add_member("Adaeze")
    for at in 0..(2 * orders * order_bags).ceil_div(lot_bags) {
      _ = stock_lot(ada, lot_bags, "12", age: at)
    }

    for _ in 0..2 * orders { _ = place(admin(), order_bags) }
    start = checkpoint().requests
    for order in 1..=orders { expect fill(admin(), order).status() == 200 }
    middle = checkpoint().requests
    statuses = tasks.map_index(orders, at => fill(admin(), orders + at + 1).status())
    expect statuses.all(status => status == 200)
    expect checkpoint().requests - middle <= 4 * (middle - start)
  })
}

test "forty fills that all want the oldest lot don't keep searching for the same flour" {
  set_time_limit(120s)
  fills_without_waste(orders: 40, lot_bags: 10, order_bags: 10)
}

test "fills that come at once cost only a few times as much, however they share the lots" {
  set_time_limit(5m)
  fills_without_waste(orders: each(5, 30), lot_bags: 10, order_bags: each(4, 15, 20))
}

test "fills that wait for their turn go by their orders as they've been corrected meanwhile" {
  set_time_limit(120s)
  with_server(() => {
    ada = add_member("Adaeze")
    for age in 0..24 { _ = stock_lot(ada, 4, "12", age) }

    // Each order changes from one queue to the other.
    (entered, body) =
      each(("null", `{"bags":6,"batch_bags":3}`), ("2", `{"bags":6,"batch_bags":null}`))
    for _ in 0..12 { _ = place(admin(), 4, moisture_to_12, batch_bags: entered) }
    replies = tasks.map_index(24, at => {
      if at < 12 { return fill(admin(), at + 1) }
      wait(15ms * (at - 12))
      correct(24 - at, body)
    })

    var drawn = 0
    for order in 1..=12 {
      (sheet, status) = (replies[order - 1], replies[24 - order].status())
      expect status is 200 | 409
      expect sheet.int_at("bags") == if status == 200 { 6 } else { 4 }
      has_batches = (entered == "null") == (status == 200)
      expect sheet.int_at("batches.size") == if has_batches { 2 } else { 1 }
      drawn += sheet.int_at("bags")
    }

    expect all_bags_left().sum() == 96 - drawn
    expect 48 < drawn < 72  // Some corrections came before their draws, and some after.
  })
}

// ## Repeats

test "an order that's filled twice at once is drawn once" {
  with_server(() => {
    _ = (stock_lot(add_member("Adaeze"), each(10, 30), "12"), place(admin(), 10))
    before = bags_left(1)
    expect tasks.map_index(3, _ => fill(admin(), 1).status()) == [200, 200, 200]
    expect bags_left(1) == before - 10
  })
}

// Fills orders that all want the same lots, twice each. The database is slow, so they wait long for
// their turns. Returns each order's two replies in the order they came, and how long the second
// took once the first had come.
fn fill_crowd_twice(
  orders: Int,
  batch_bags: Str,
  repeat_after: Duration,
) -> List<(Reply, Reply, Duration)> {
  ada = add_member("Adaeze")
  for age in 0..orders {
    _ = (stock_lot(ada, 4, "12", age), place(admin(), 4, moisture_to_12, batch_bags))
  }

  set_peer("sql", :slow(100ms))
  tasks.map_index(orders, at => {
    wait(200ms * at)  // All at once, they'd also wait for the database's connections and locks.
    repeated_at = Clock.now() + repeat_after
    replies = tasks
      .map([0s, repeat_after], delay => {
        wait(delay)
        (fill(admin(), at + 1), Clock.now())
      })
      .sorted_by(((_, came)) => came)
    (replies[0].0, replies[1].0, replies[1].1 - max(replies[0].1, repeated_at))
  })
}

test "a repeated fill doesn't wait for other loads once its own has been filled" {
  set_time_limit(120s)
  with_server(() => {
    for (first, repeat, later_by) in fill_crowd_twice(6, "2", 0s) {
      expect first.status() == 200 and repeat.body == first.body and later_by < 2s
    }

    expect all_bags_left().sum() == 0
  })
}

test "once one fill of an order has its sheet, so does the other, however long the queue is" {
  set_time_limit(5m)

  // So many fills would use up the usual 16 connections to so slow a database.
  with_server(settings: ["SQL_POOL=64"], () => {
    var statuses = Set<Int>()
    for (first, repeat, later_by) in fill_crowd_twice(80, each("null", "2"), each(0s, 700ms, 5s)) {
      if first.status() == 200 { expect repeat.body == first.body and later_by < 2s }
      statuses.add(first.status())
    }

    expect statuses == Set.of([200, 503])  // The queue is longer than a fill may wait.
  })
}

test "however a fill would have ended, it gets the sheet if its order was filled meanwhile" {
  with_server(() => {
    // The first has a blend and the second has none. The longer hold outlasts a fill's time.
    (limits, seconds) = (each(`{}`, `{"moisture":{"max":11}}`), each(1, 32))
    _ = (stock_lot(add_member("Adaeze"), 30, "12"), place(admin(), 10, limits))
    reply = held_up(seconds, () => fill(admin(), 1), fill_by_hand)
    expect reply.status() == 200 and reply.body == admin().get("/orders/1/sheet").body
    expect bags_left(1) == 20
  })
}
