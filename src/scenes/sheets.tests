// What a sheet shows, including after its lots have changed.
import keys { KeyChecks }
import sql { Sql }
import server/scenarios { Reply }
import ./helpers/api {
  add_member, admin, batches_in, fill, measure, moisture_to_12, place, record_check,
  stock_five_lots, stock_lot,
}
import ./helpers/by_hand { migrations_before }
import /src/main { fake_keys, with_server }

with scenarios
with Keys, KeyChecks = fake_keys()

fn has_one_batch(sheet: Reply) -> Bool {
  sheet.int_at("batches.size") == 1
    and sheet.int_at("batches.0.number") == 1
    and ["bags", "averages", "lots", "contributions"].all(field => {
      sheet.json_at("batches.0.{field}") == sheet.json_at(field)
    })
}

test "an order that's mixed all at once has one batch, which is the same as the top of its sheet" {
  with_server(() => {
    _ = (stock_lot(add_member("Adaeze"), 20, "10"), stock_lot(add_member("Bola"), 20, "15"))
    _ = place(admin(), 10)
    expect has_one_batch(admin().get("/orders/1/match")) and has_one_batch(fill(admin(), 1))
  })
}

test "an order that an earlier release filled has one batch, as does one that it left open" {
  earlier = migrations_before("add batch_bags")
  stored: [Sql] = [
    """
      insert into member (name) values ('Adaeze');
      insert into lot (member_id, delivered_on, bags, moisture, starch, fiber)
        values (1, '2027-02-01', 20, 10, 75, 2), (1, '2027-02-01', 20, 15, 75, 2);
      insert into safety_check (lot_id, name, verdict) select id, 'cyanide', 'passed' from lot;
      insert into sales_order
          (buyer, bags, moisture_min, moisture_max, starch_min, starch_max, fiber_min, fiber_max)
        select 'Ibadan Bakery', 10, 0, 13, 0, 100, 0, 100 from generate_series(1, 2);
      with drawn as (update lot set bags_drawn = case id when 1 then 4 else 6 end returning *),
        filled as (update sales_order set status = 'filled' where id = 1)
      insert into draw select 1, id, bags_drawn, moisture, starch, fiber from drawn
      """,
  ]
  with_server(earlier, inserts: stored, () => {
    sheet = admin().get("/orders/1/sheet")
    expect has_one_batch(sheet) and sheet.int_at("lots.1.bags") == 6
    expect fill(admin(), 2).body == sheet.body

    _ = measure(admin(), 2, "15", fiber: "2.01")
    expect admin().get("/orders/1/sheet").json_at("lots.1.corrected_results.fiber") == "2.01"
  })
}

test "a sheet keeps the results that it was mixed by, but shows a later failure" {
  with_server(() => {
    _ = (stock_lot(add_member("Adaeze"), 20, "12"), place(admin(), 10), fill(admin(), 1))
    _ = (measure(admin(), 1, "14"), record_check(admin(), 1, "failed"))
    sheet = admin().get("/orders/1/sheet")
    expect sheet.json_at("lots.0.results.moisture") == "12.00"
    expect sheet.text_at("lots.0.safety") == "failed"
  })
}

test "a lot that served two batches keeps its results in both, and shows a later failure" {
  with_server(() => {
    stock_five_lots()
    _ = (place(admin(), 90, moisture_to_12, batch_bags: "50"), fill(admin(), 1))
    _ = (measure(admin(), 3, "12.5"), record_check(admin(), 3, "failed"))
    sheet = admin().get("/orders/1/sheet")
    for line in ["lots.2", "batches.0.lots.2", "batches.1.lots.0"] {
      expect sheet.int_at("{line}.lot_id") == 3 and sheet.text_at("{line}.safety") == "failed"
      expect sheet.json_at("{line}.results.moisture") == "12.00"
    }

    expect admin().get("/orders?lot_id=3").int_at("items.size") == 1
  })
}

test "a sheet shows the lab's correction of a lot beside the results that it was mixed by" {
  with_server(() => {
    ada = add_member("Adaeze")
    _ = (
      stock_lot(ada, 10, "10"),
      stock_lot(ada, 10, "14"),
      place(admin(), 20, moisture_to_12, batch_bags: "10"),
    )
    first = fill(admin(), 1)
    expect batches_in(first) == [[(1, 5), (2, 5)], [(1, 5), (2, 5)]]
    expect not first.contains("corrected_results")

    _ = measure(admin(), 2, "21")
    sheet = admin().get("/orders/1/sheet")
    corrected = `{"moisture":21.00,"starch":75.00,"fiber":2.00}`
    for under in ["", "batches.0.", "batches.1."] {
      expect sheet.json_at("{under}lots.1.corrected_results") == corrected
      expect sheet.json_at("{under}lots.1.results") == corrected.replace("21.00", "14.00")
      expect not sheet.json_at("{under}lots.0").contains("corrected_results")
      expect sheet.json_at("{under}averages.moisture") == "12.00"
    }

    expect sheet.body.replace(",\"corrected_results\":{corrected}", "") == first.body
    expect fill(admin(), 1).body == sheet.body

    _ = measure(admin(), 2, "14")
    expect admin().get("/orders/1/sheet").body == first.body
  })
}

// The first lot's moisture as it was mixed, and as it has been corrected.
fn moisture_on_sheet(order: Int) -> (Text, Text?) {
  sheet = admin().get("/orders/{order}/sheet")
  mixed_by = sheet.json_at("lots.0.results.moisture")
  if not sheet.contains("corrected_results") { return (mixed_by, none) }
  (mixed_by, sheet.json_at("lots.0.corrected_results.moisture"))
}

test "of two sheets with one lot, each shows a correction just while its own results differ" {
  with_server(() => {
    _ = stock_lot(add_member("Adaeze"), 40, "12", starch: "72")
    _ = (place(admin(), 10, moisture_to_12), fill(admin(), 1), measure(admin(), 1, "11", "72"))
    _ = (place(admin(), 10, moisture_to_12), fill(admin(), 2))
    expect moisture_on_sheet(1) == ("12.00", "11.00") and moisture_on_sheet(2) == ("11.00", none)

    _ = measure(admin(), 1, "12", "72")
    expect moisture_on_sheet(1) == ("12.00", none) and moisture_on_sheet(2) == ("11.00", "12.00")
  })
}

test "each filled order's sheet credits its own members, even once their lots are used up" {
  with_server(() => {
    // No lot has its member's id, and the oldest lot isn't the first.
    (bola, ada, other_ada) = (add_member("Bola"), add_member("Ada"), add_member("Ada"))
    _ = stock_lot(ada, 9, "12", age: 26)
    _ = stock_lot(other_ada, 3, "12", age: 27)
    _ = stock_lot(ada, 2, "12", age: 28)
    _ = stock_lot(bola, 8, "12", age: 25)
    sheets = [1, 2].map(order => {
      _ = place(admin(), 11)
      fill(admin(), order)
    })

    expect sheets[0].json_at("contributions")
      == `[{"member":{"id":2,"name":"Ada"},"bags":8},{"member":{"id":3,"name":"Ada"},"bags":3}]`
    expect sheets[1].json_at("contributions")
      == `[{"member":{"id":2,"name":"Ada"},"bags":3},{"member":{"id":1,"name":"Bola"},"bags":8}]`
    for lot in 1..=4 {
      expect measure(admin(), lot, "14", "60", "4").int_at("bags_left") == 0
    }

    correction = `"corrected_results":{"moisture":14.00,"starch":60.00,"fiber":4.00},`
    for at, sheet in sheets {
      expect admin().get("/orders/{at + 1}/sheet").body
        == sheet.body.replace(`"safety"`, correction + `"safety"`)
    }
  })
}
