// Entering, listing and canceling orders.
import keys { KeyChecks }
import server/scenarios { Reply, anonymous }
import ./helpers/api {
  add_member, admin, bags_left, fill, hire, is_refused_for, moisture_to_12, place, stock_lot,
}
import ./helpers/by_hand { all_rows, breaks }
import /src/main { fake_keys, with_server }

with scenarios
with Keys, KeyChecks = fake_keys()

test "sales enters an order, and may cancel it" {
  with_server(() => {
    (lab, sales) = (hire("lab"), hire("sales"))
    limits = `{"moisture":{"min":8.00,"max":12.50},"starch":{"min":70.00,"max":90.00},`
      + `"fiber":{"min":0.50,"max":2.00}}`
    expect place(sales, 30, limits).status() == 201
    expect lab.get("/orders/1").json_at("limits") == limits
    expect place(sales, 5).json_at("limits.fiber") == `{"min":0.00,"max":100.00}`
    expect place(lab, 5).status() == 403 and lab.post("/orders/1/cancel", "").status() == 403

    expect sales.post("/orders/1/cancel", "").text_at("status") == "canceled"
    expect sales.post("/orders/1/cancel", "").text_at("code") == "canceled"
    expect sales.get("/orders?status=open").int_at("items.0.id") == 2
    expect breaks("closed_order_is_final", "update sales_order set status = 'open'")
  })
}

test "a limit that's backward, misspelled or too fine is refused, and not ignored" {
  with_server(() => {
    for limits in [
      `{"moisture":{"min":13,"max":12}}`,
      `{"fibre":{"max":2}}`,
      `{"fiber":{"maximum":2}}`,
      `{"fiber":{"max":1.999}}`,
      `{"starch":{"min":101}}`,
    ] {
      expect place(admin(), 5, limits).status() == 400
    }

    for bags in [0, 10_001] { expect place(admin(), bags).status() == 400 }
  })
}

test "the orders that drew from a lot can be listed" {
  with_server(() => {
    ada = add_member("Adaeze")
    _ = (stock_lot(ada, 10, "12", age: 28), stock_lot(ada, 10, "12"))
    for order in 1..=2 { _ = (place(admin(), 10), fill(admin(), order)) }
    listed = admin().get("/orders?lot_id=2")
    expect listed.int_at("items.size") == 1 and listed.int_at("items.0.id") == 2
  })
}

fn ids_in(page: Reply) -> List<Int> {
  List.filled_by(page.int_at("items.size"), at => page.int_at("items.{at}.id"))
}

test "a filtered list has 100 orders to a page" {
  with_server(() => {
    for _ in 0..102 { _ = place(admin(), 10, moisture_to_12) }
    _ = admin().post("/orders/2/cancel", "")
    first = admin().get("/orders?status=open")
    expect ids_in(first) == [1] + List.filled_by(99, at => 3 + at)
    second = admin().get("/orders?status=open&after={first.text_at("next")}")
    expect ids_in(second) == [102] and not second.body.contains(`"next"`)
  })
}

// ## A fill or a cancel takes no input

test "a fill or a cancel that asks for part of an order, or for a dry run, is refused" {
  with_server(() => {
    (lab, sales, part) = (hire("lab"), hire("sales"), `{"bags":5}`)
    _ = (stock_lot(add_member("Adaeze"), 40, "12"), place(sales, 20, moisture_to_12))
    expect is_refused_for(sales.post("/orders/1/fill", part), "bags")
    expect sales.post("/orders/1/fill?dry_run=true", "").status() == 400
    for body in ["[]", "five bags"] { expect sales.post("/orders/1/fill", body).status() == 400 }
    expect is_refused_for(sales.post("/orders/1/cancel", part), "bags")
    expect anonymous().post("/orders/1/fill", part).status() == 401
    expect lab.post("/orders/1/fill", part).status() == 403
    expect sales.get("/orders/1").text_at("status") == "open" and bags_left(1) == 40

    sheet = sales.post("/orders/1/fill", `{}`)
    expect sheet.status() == 200 and bags_left(1) == 20
    expect fill(sales, 1).body == sheet.body
    expect is_refused_for(sales.post("/orders/1/fill", part), "bags")
  })
}

test "a body or a query is refused before the order is looked up" {
  with_server(() => {
    path = "/orders/1/{each("fill", "cancel")}"
    expect is_refused_for(admin().post(path, `{"bags":5}`), "bags")
    expect admin().post("{path}?dry_run=true", "").status() == 400
    expect admin().post(path, "").status() == 404
  })
}

// This finds each route by itself, including any that are added later.
fn actions_on_orders() -> List<Text> {
  scenarios.served_routes()
    .filter(((method, path)) => method == "POST" and path.starts_with("/orders/:id/"))
    .map(((_, path)) => path)
}

test "every action on an order refuses a body or a query, whatever the order's status" {
  with_server(() => {
    _ = stock_lot(add_member("Adaeze"), 100, "12")
    for _ in 0..3 { _ = place(admin(), 10) }
    _ = (fill(admin(), 2), admin().post("/orders/3/cancel", ""))
    sales = each(hire("sales"), admin().with_header("idempotency-key", "k"))
    (actions, before) = (actions_on_orders(), all_rows())
    expect actions.size >= 2

    for action in actions {
      for order in 1..=3 {
        path = action.replace(":id", "{order}")
        for field in ["bags", "batch_bags", "buyer", "id", "status", "dry_run", "limits"] {
          for value in ["5", "null", `{}`] {
            expect is_refused_for(sales.post(path, "\{\"{field}\":{value}}"), field)
          }

          expect sales.post(path, "{field}=5", :form).status() == 400
          for body in ["", `{}`] { expect sales.post("{path}?{field}=5", body).status() == 400 }
        }

        for body in ["[]", "[\{}]", "null", "5", "true", `""`, " ", `{`, `{}{}`, `{} 5`] {
          expect sales.post(path, body).status() == 400
        }

        for query in ["dry_run", "dry_run=", "=5", "%20", "?"] {
          expect sales.post("{path}?{query}", "").status() == 400
        }
      }
    }

    expect all_rows() == before
  })
}

test "every action on an order takes no body, or an empty object" {
  with_server(() => {
    _ = stock_lot(add_member("Adaeze"), 100, "12")
    for action in actions_on_orders() {
      for (query, body) in [("", ""), ("", `{}`), ("", " \{ }\n"), ("?", "")] {
        path = action.replace(":id", "{place(admin(), 1).int_at("id")}")
        expect admin().post(path + query, body).status() == 200
      }
    }
  })
}
