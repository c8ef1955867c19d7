// Orders that are mixed in batches.
import keys { KeyChecks }
import tasks
import server/scenarios { Reply }
import ./helpers/api {
  add_member, admin, all_bags_left, batches_in, fill, lots_in, moisture_to_12, place,
  stock_five_lots, stock_lot,
}
import ./helpers/by_hand { breaks }
import /src/main { fake_keys, with_server }

with scenarios
with Keys, KeyChecks = fake_keys()

test "an order shows its batch size wherever it's shown, if it has one" {
  with_server(() => {
    expect place(admin(), 200, moisture_to_12, batch_bags: "2").int_at("batch_bags") == 2
    expect admin().get("/orders/1").int_at("batch_bags") == 2
    expect admin().get("/orders").int_at("items.0.batch_bags") == 2
    expect admin().post("/orders/1/cancel", "").int_at("batch_bags") == 2
    for plain in [place(admin(), 200), place(admin(), 200, moisture_to_12, batch_bags: "null")] {
      expect plain.status() == 201 and not plain.contains("batch_bags")
    }
  })
}

test "a batch size is a whole number up to 10,000, and makes at most 100 batches" {
  with_server(() => {
    for (bags, size) in [(5, "0"), (5, "-1"), (5, "2.5"), (5, "10001"), (5, `"2"`), (201, "2")] {
      refused = place(admin(), bags, moisture_to_12, batch_bags: size)
      expect refused.status() == 400 and refused.text_at("field") == "batch_bags"
    }

    for (bags, size) in [(100, "1"), (10_000, "100"), (1, "10000")] {
      expect place(admin(), bags, moisture_to_12, batch_bags: size).status() == 201
    }

    expect breaks("at_most_100_batches", "update sales_order set batch_bags = 99")
  })
}

test "an order that's too large for three lots is filled in batches, once" {
  with_server(() => {
    stock_five_lots()
    _ = (place(admin(), 90, moisture_to_12), place(admin(), 90, moisture_to_12, batch_bags: "50"))
    expect fill(admin(), 1).body
      == `{"outcome":"no_match","reason":"too_few_bags","measures":[],`
        + `"message":"No three safe, tested lots hold 90 bags between them."}`

    shown = admin().get("/orders/2/match")
    expect batches_in(shown) == [[(1, 20), (2, 20), (3, 10)], [(3, 10), (4, 20), (5, 10)]]
    expect lots_in(shown) == [(1, 20), (2, 20), (3, 20), (4, 20), (5, 10)]
    expect shown.int_at("batches.0.number") == 1 and shown.int_at("batches.1.number") == 2
    for (under, ada, bola) in [("", 40, 50), ("batches.0.", 30, 20), ("batches.1.", 10, 30)] {
      expect shown.int_at("{under}bags") == ada + bola
      expect shown.int_at("{under}contributions.size") == 2
      expect shown.int_at("{under}contributions.0.bags") == ada
      expect shown.int_at("{under}contributions.1.bags") == bola
    }

    expect all_bags_left() == [20, 20, 20, 20, 20]
    for _ in 0..2 {
      expect fill(admin(), 2).body == shown.body and all_bags_left() == [0, 0, 0, 0, 10]
    }
  })
}

test "if one batch can't be made, nothing is drawn, and sales is told of a smaller load" {
  with_server(() => {
    ada = add_member("Adaeze")
    _ = (
      stock_lot(ada, 10, "10"),
      stock_lot(ada, 10, "14"),
      place(admin(), 20, moisture_to_12, batch_bags: "5"),
    )
    refused = fill(admin(), 1)
    expect refused.status() == 422 and refused.body == admin().get("/orders/1/match").body
    expect refused.body
      == `{"outcome":"no_match","reason":"out_of_reach","measures":["moisture"],`
        + `"message":"Batch 4 can't be made, with 15 bags possible before it. `
        + `No blend is within the limits on moisture.","batch":4,"bags_possible":15}`
    expect all_bags_left() == [10, 10] and admin().get("/orders/1").text_at("status") == "open"

    _ = place(admin(), 15, moisture_to_12, batch_bags: "5")
    sheet = fill(admin(), 2)
    expect batches_in(sheet) == [[(1, 3), (2, 2)], [(1, 3), (2, 2)], [(1, 3), (2, 2)]]
    for at in 0..3 {
      expect sheet.json_at("batches.{at}.averages.moisture") == "11.60"
    }
  })
}

fn stop_in(refused: Reply) -> (Text, Int, Int) {
  (refused.text_at("reason"), refused.int_at("batch"), refused.int_at("bags_possible"))
}

test "an earlier batch isn't rearranged to help a later one" {
  with_server(() => {
    ada = add_member("Adaeze")
    _ = (
      stock_lot(ada, 10, "10", age: 60),
      stock_lot(ada, 10, "14"),
      place(admin(), 20, moisture_to_12, batch_bags: "10"),
    )
    refused = fill(admin(), 1)
    expect stop_in(refused) == ("out_of_reach", 2, 10)
    expect refused.json_at("measures") == `["moisture"]`
  })
}

test "the bags possible are only whole batches, though a few more may make a last one" {
  with_server(() => {
    _ = stock_lot(add_member("Adaeze"), 99, "12", starch: "72")
    _ = place(admin(), 100, moisture_to_12, batch_bags: "50")
    expect stop_in(admin().get("/orders/1/match")) == ("too_few_bags", 2, 50)
    expect admin().patch("/orders/1", `{"bags":99}`).status() == 200
    expect batches_in(fill(admin(), 1)) == [[(1, 50)], [(1, 49)]]
  })
}

test "a last batch of one bag counts as one bag in the whole order's averages" {
  with_server(() => {
    ada = add_member("Adaeze")
    _ = (
      stock_lot(ada, 1, "11", age: 30),
      stock_lot(ada, 1, "11.01", age: 20),
      stock_lot(ada, 1, "11", age: 10),
    )
    _ = place(admin(), 3, moisture_to_12, batch_bags: "2")
    sheet = fill(admin(), 1)
    expect batches_in(sheet) == [[(1, 1), (2, 1)], [(3, 1)]]
    expect ["batches.0.", "batches.1.", ""].map(under => sheet.json_at("{under}averages.moisture"))
      == ["11.01", "11.00", "11.00"]
  })
}

test "an order that's smaller than its batch size is one batch, and is refused as batch 1" {
  with_server(() => {
    _ = (place(admin(), 30, moisture_to_12, batch_bags: "50"), place(admin(), 30, moisture_to_12))
    expect stop_in(fill(admin(), 1)) == ("too_few_bags", 1, 0)

    stock_five_lots()
    shown = admin().get("/orders/1/match")
    expect batches_in(shown) == [[(1, 20), (2, 10)]]
    expect admin().get("/orders/2/match").body == shown.body
  })
}

test "of two loads that are filled at once, the one that can't be finished draws nothing" {
  with_server(() => {
    stock_five_lots()
    _ = (
      place(admin(), 60, moisture_to_12, batch_bags: "30"),
      place(admin(), 60, moisture_to_12, batch_bags: "30"),
    )
    replies = tasks.map_index(2, at => fill(admin(), at + 1)).sorted_by(reply => reply.status())
    expect batches_in(replies[0]) == [[(1, 20), (2, 10)], [(2, 10), (3, 20)]]
    expect stop_in(replies[1]) == ("too_few_bags", 2, 30)
    expect all_bags_left() == [0, 0, 0, 20, 20]
  })
}
