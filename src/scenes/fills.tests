// Matching and filling one order at a time.
import json
import keys { KeyChecks }
import sql { Sql }
import server/scenarios
import ./helpers/api {
  add_member, admin, bags_left, deliver, fill, hire, lots_in, measure, moisture_to_12,
  moisture_to_13, place, record_check, stock_lot,
}
import ./helpers/overlap { held_up }
import /src/blend { Lot }
import /src/large_model
import /src/main { fake_keys, with_server }
import /src/model

with scenarios
with Keys, KeyChecks = fake_keys()

test "a match shows the mixing sheet, and draws nothing" {
  with_server(() => {
    (ada, bola) = (add_member("Adaeze"), add_member("Bola"))
    _ = (stock_lot(ada, 20, "10"), stock_lot(bola, 20, "15", age: 28), place(admin(), 10))
    found = hire("sales").get("/orders/1/match")
    expect found.text_at("outcome") == "blend"
    expect found.json_at("averages") == `{"moisture":13.00,"starch":75.00,"fiber":2.00}`
    expect found.json_at("contributions")
      == `[{"member":{"id":1,"name":"Adaeze"},"bags":4},{"member":{"id":2,"name":"Bola"},"bags":6}]`
    expect found.text_at("lots.1.delivered_on") == "2027-02-01"
    expect admin().get("/lots/1").int_at("bags_left") == 20
    expect admin().get("/orders/2/match").status() == 404
  })
}

test "with no match, the measure at fault is named" {
  with_server(() => {
    _ = (stock_lot(add_member("Adaeze"), 20, "13.01"), place(admin(), 10))
    expect admin().get("/orders/1/match").body
      == `{"outcome":"no_match","reason":"out_of_reach","measures":["moisture"],`
        + `"message":"No blend is within the limits on moisture."}`
  })
}

test "a lot is only offered once it has results and a pass, and until it fails" {
  with_server(() => {
    ada = add_member("Adaeze")
    _ = (deliver(admin(), ada, 20), deliver(admin(), ada, 20), place(admin(), 10))
    _ = (measure(admin(), 1, "12"), record_check(admin(), 2, "passed"))
    expect admin().get("/orders/1/match").text_at("reason") == "too_few_bags"
    _ = record_check(admin(), 1, "passed")
    expect admin().get("/orders/1/match").int_at("lots.0.lot_id") == 1
    _ = (record_check(admin(), 1, "failed"), record_check(admin(), 1, "passed"))
    expect admin().get("/orders/1/match").text_at("reason") == "too_few_bags"
  })
}

test "a match that runs out of time gets 504 after 30 s" {
  with_server(() => {
    _ = (stock_lot(add_member("Adaeze"), 30, "12"), place(admin(), 10))
    expect held_up(29, () => admin().get("/orders/1/match"), () => {}).status() == 200
    late = held_up(31, () => admin().get("/orders/1/match"), () => {})
    expect late.status() == 504 and late.body == `{"error":"the request took too long"}`
  })
}

test "filling an order draws the bags that the match showed, once" {
  with_server(() => {
    (ada, sales) = (add_member("Adaeze"), hire("sales"))
    _ = (stock_lot(ada, 20, "10"), stock_lot(ada, 20, "15"), place(sales, 10))
    shown = sales.get("/orders/1/match").body
    expect sales.get("/orders/1/sheet").text_at("code") == "not_filled"
    expect fill(hire("lab"), 1).status() == 403
    expect fill(sales, 1).body == shown and fill(sales, 1).body == shown
    expect sales.get("/orders/1/sheet").body == shown
    expect (bags_left(1), bags_left(2)) == (16, 14)
    expect sales.get("/orders/1").text_at("status") == "filled"
    expect sales.post("/orders/1/cancel", "").text_at("code") == "filled"
    expect sales.get("/orders/1/match").text_at("code") == "filled"
    expect admin().patch("/lots/1", `{"bags":3}`).text_at("code") == "already_drawn"
    expect admin().patch("/lots/1", `{"bags":4}`).int_at("bags_left") == 0
  })
}

test "a loose order leaves the best flour for the strict one that follows" {
  with_server(() => {
    ada = add_member("Adaeze")
    (best, plain) = each((1, 2), (2, 1))
    for lot in 1..=2 {
      (starch, fiber) = if lot == best { ("84", "1") } else { ("66", "3.5") }
      _ = stock_lot(ada, 20, "12", starch: starch, fiber: fiber)
    }

    _ = place(admin(), 20, moisture_to_13)
    _ = place(admin(), 20, `{"moisture":{"max":13},"starch":{"min":80},"fiber":{"max":1.5}}`)
    for (order, lot) in [(1, plain), (2, best)] {
      shown = admin().get("/orders/{order}/match")
      expect shown.int_at("lots.0.lot_id") == lot
      expect fill(admin(), order).body == shown.body and bags_left(lot) == 0
    }
  })
}

test "an order with no match stays open until flour comes, and a canceled one isn't filled" {
  with_server(() => {
    ada = add_member("Adaeze")
    _ = (stock_lot(ada, 20, "14"), place(admin(), 10), place(admin(), 10))
    refused = fill(admin(), 1)
    expect refused.status() == 422 and refused.text_at("measures.0") == "moisture"
    expect bags_left(1) == 20

    _ = (stock_lot(ada, 20, "12"), admin().post("/orders/2/cancel", ""))
    expect fill(admin(), 1).status() == 200
    expect fill(admin(), 2).text_at("code") == "canceled"
    expect (bags_left(1), bags_left(2)) == (15, 15)
  })
}

test "a recount includes the bags that have been drawn, and a fill goes by what it leaves" {
  with_server(() => {
    _ = stock_lot(add_member("Adaeze"), 40, "12", starch: "72")
    _ = (place(admin(), 10, moisture_to_12), place(admin(), 30, moisture_to_12))
    first = fill(admin(), 1)
    expect admin().patch("/lots/1", `{"bags":30}`).int_at("bags_left") == 20
    refused = fill(admin(), 2)
    expect refused.status() == 422 and refused.text_at("reason") == "too_few_bags"

    _ = admin().patch("/lots/1", `{"bags":40}`)
    expect lots_in(fill(admin(), 2)) == [(1, 30)]
    expect admin().get("/orders/1/sheet").body == first.body
    expect admin().get("/lots?in_stock=false").int_at("items.0.id") == 1
  })
}

// ## Large stocks

fn record_lot(member: Int, lot: Lot) {
  id = deliver(admin(), member, lot.bags_left, "{lot.delivered_on}").int_at("id")
  _ = admin().put("/lots/{id}/results", json.encode(lot.results))
  for verdict in lot.checks { _ = record_check(admin(), id, verdict.name) }
}

// The search's proofs start from the lots that it's given. This also covers reading them.
test "each of a run of orders gets the best blend of what's left of 120 lots" {
  set_time_limit(5m)
  with_server(() => {
    ada = add_member("Adaeze")
    var stock = large_model.real_world(1, 120).1, statuses = Set<Int>()
    for lot in stock { record_lot(ada, lot) }
    for order in 1..=30 {
      wanted = large_model.real_world(u64(order), 0).0
      _ = place(admin(), wanted.bags, json.encode(wanted.limits))
      (reply, best) = (fill(admin(), order), large_model.best_rank(wanted, stock))
      expect reply.status() == if best is none { 422 } else { 200 }
      statuses.add(reply.status())
      if best is none { continue }

      var counts = List.filled(stock.size, 0)
      for line in 0..reply.int_at("lots.size") {
        counts[reply.int_at("lots.{line}.lot_id") - 1] += reply.int_at("lots.{line}.bags")
      }

      expect model.rank(wanted, stock, counts) == best
      for at, bags in counts { stock[at].bags_left -= bags }
    }

    expect statuses.size == 2
  })
}

test "orders get the last bags of the first, the middle and the last of 2,000 lots" {
  set_time_limit(120s)
  stored: [Sql] = [
    """
      insert into member (name) values ('Adaeze');
      insert into lot (member_id, delivered_on, bags, moisture, starch, fiber)
        select 1, '2027-02-01', 2, case when n in (1, 1000, 2000) then 13 else 14 end, 75, 2
        from generate_series(1, 2000) n;
      insert into safety_check (lot_id, name, verdict) select id, 'cyanide', 'passed' from lot
      """,
  ]
  with_server(inserts: stored, () => {
    for order in 1..=6 {
      _ = place(admin(), 1)
      expect fill(admin(), order).status() == 200
    }

    expect (bags_left(1), bags_left(1_000), bags_left(2_000)) == (0, 0, 0)
  })
}
