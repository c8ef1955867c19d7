// Correcting an order. Corrections that overlap other requests are in races.tests.
import keys { KeyChecks }
import random
import server/scenarios { Reply, anonymous, wait }
import ./helpers/api {
  add_member, admin, all_bags_left, batches_in, correct, fill, hire, is_refused_for, lots_in,
  moisture_to_12, place, stock_lot, terms_in,
}
import ./helpers/by_hand { all_rows }
import /src/main { fake_keys, with_server }

with scenarios
with Keys, KeyChecks = fake_keys()

// Lot 1 has 10 dry bags and lot 2 has 10 damp ones. Returns an order for 20 in batches of 5.
fn place_refused_load() -> Reply {
  ada = add_member("Adaeze")
  _ = (stock_lot(ada, 10, "10"), stock_lot(ada, 10, "14"))
  place(admin(), 20, moisture_to_12, batch_bags: "5")
}

test "a refused load is cut to the bags possible, and is then filled under its own number" {
  with_server(() => {
    entered = place_refused_load()
    refused = fill(admin(), 1)
    expect refused.status() == 422 and refused.int_at("bags_possible") == 15

    wait(1h)
    corrected = correct(1, `{"bags":15}`)
    expect corrected.status() == 200
    expect corrected.body == entered.body.replace(`"bags":20`, `"bags":15`)
    expect admin().get("/orders/1").body == corrected.body
    listed = admin().get("/orders")
    expect listed.int_at("items.size") == 1 and listed.int_at("items.0.bags") == 15

    expect batches_in(fill(admin(), 1)) == [[(1, 3), (2, 2)], [(1, 3), (2, 2)], [(1, 3), (2, 2)]]
    expect all_bags_left() == [1, 4]
  })
}

test "an order's batch size can be changed or taken away, and nothing is reserved" {
  with_server(() => {
    _ = place_refused_load()
    expect correct(1, `{"batch_bags":10}`).int_at("batch_bags") == 10
    expect batches_in(admin().get("/orders/1/match")) == [[(1, 5), (2, 5)], [(1, 5), (2, 5)]]

    for shown in [correct(1, `{"batch_bags":null}`), admin().get("/orders/1")] {
      expect shown.status() == 200 and not shown.contains("batch_bags")
    }

    expect batches_in(admin().get("/orders/1/match")) == [[(1, 10), (2, 10)]]
    expect all_bags_left() == [10, 10]
  })
}

fn is_out_of_reach(order: Int, measure: Str) -> Bool {
  refused = admin().get("/orders/{order}/match")
  refused.text_at("reason") == "out_of_reach" and refused.json_at("measures") == "[\"{measure}\"]"
}

test "one end of one limit can be moved or lifted, and the others stay" {
  with_server(() => {
    _ = stock_lot(add_member("Adaeze"), 20, "13")
    _ = place(admin(), 10, `{"moisture":{"min":8,"max":12},"starch":{"min":70}}`)
    expect is_out_of_reach(1, "moisture")

    looser = correct(1, `{"limits":{"moisture":{"max":13}}}`)
    expect looser.json_at("limits")
      == `{"moisture":{"min":8.00,"max":13.00},"starch":{"min":70.00,"max":100.00},`
        + `"fiber":{"min":0.00,"max":100.00}}`
    expect lots_in(admin().get("/orders/1/match")) == [(1, 10)]

    _ = correct(1, `{"limits":{"fiber":{"max":1.5}}}`)
    expect is_out_of_reach(1, "fiber")
    expect correct(1, `{"limits":{"fiber":{"max":100}}}`).body == looser.body
    expect lots_in(admin().get("/orders/1/match")) == [(1, 10)]
  })
}

test "a correction makes at most 100 batches, counting the values that it kept" {
  with_server(() => {
    _ = place(admin(), 200, moisture_to_12, batch_bags: "2")
    expect is_refused_for(correct(1, `{"bags":201}`), "batch_bags")
    expect is_refused_for(correct(1, `{"batch_bags":1}`), "batch_bags")
    expect correct(1, `{"bags":201,"batch_bags":3}`).status() == 200
  })
}

test "a correction with anything wrong in it saves nothing" {
  with_server(() => {
    entered =
      admin().post("/orders", `{"buyer":"Kano Mils","bags":10,"limits":{"moisture":{"max":12}}}`)
    expect is_refused_for(correct(1, `{"buyer":"Kano Mills","bags":0}`), "bags")
    backward = correct(1, `{"buyer":"Kano Mills","limits":{"moisture":{"min":12.01}}}`)
    expect is_refused_for(backward, "limits.moisture")
    for body in [
      `{"bags":null}`,
      `{"buyer":null}`,
      `{"limits":null}`,
      `{"limits":{"moisture":null}}`,
      `{"limits":{"moisture":{"max":null}}}`,
      `{"limits":{"moisture":{"max":12.345}}}`,
      `{"limits":{"moisture":{"max":12.0000000000000000001}}}`,
      `{"limits":{"moisture":{"maximum":null}}}`,
      `{"limits":{"fibre":{}}}`,
      `{"limits":[]}`,
      `{"status":"filled"}`,
      `{"status":null}`,
      `{"id":1}`,
      `{"created_at":"2027-01-01T00:00:00Z"}`,
      `{"bags":5,"bags":6}`,
      `[]`,
      `null`,
      "",
    ] {
      expect correct(1, body).status() == 400
    }

    for body in [`{}`, `{"limits":{}}`, `{"limits":{"moisture":{}}}`] {
      same = correct(1, body)
      expect same.status() == 200 and same.body == entered.body
    }
  })
}

test "of several bad values in a correction, the one that comes first in an order is named" {
  with_server(() => {
    _ = place(admin(), 10, moisture_to_12, batch_bags: each("null", "5"))
    refused = correct(1, `{"limits":{"moisture":{"min":-1}},"batch_bags":0}`)
    expect is_refused_for(refused, "batch_bags")
  })
}

test "sales or a manager may correct an order, if there is one" {
  with_server(() => {
    (sales, body) = (hire("sales"), `{"buyer":"Kano Mills"}`)
    _ = place(sales, 10)
    callers = [anonymous(), hire("lab"), sales, hire("manager")]
    expect callers.map(caller => caller.patch("/orders/1", body).status()) == [401, 403, 200, 200]
    expect sales.patch("/orders/2", body).status() == 404
  })
}

test "a filled or canceled order can't be corrected" {
  with_server(() => {
    _ = (stock_lot(add_member("Adaeze"), 20, "12"), place(admin(), 10), place(admin(), 10))
    _ = (fill(admin(), 1), admin().post("/orders/2/cancel", ""))
    before = all_rows()
    for (order, code) in [(1, "filled"), (2, "canceled")] {
      for body in [`{"buyer":"Kano Mills"}`, `{"bags":5}`, `{"bags":0}`, `{}`] {
        refused = correct(order, body)
        expect refused.status() == 409 and refused.text_at("code") == code
      }
    }

    expect all_rows() == before
  })
}

// ## Runs of corrections

// What may be sent for each value of an order. The last two of each can't be entered.
const choices: List<(Text, List<Text>)> = [
  ("buyer", [`"Kano Mills"`, `"Ọ̀yọ́ \"Feeds\""`, `" Eko "`, `" "`, `7`]),
  ("bags", ["1", "100", "101", "200", "201", "10000", "0", "2.5"]),
  ("batch_bags", ["null", "1", "2", "100", "10000", "10001", `"2"`]),
  ("moisture.min", ["0", "8", "12", "12.01", "-0.01", "null"]),
  ("moisture.max", ["100", "12", "13.5", "0", "12.345", "100.01"]),
  ("starch.min", ["0", "70", "80.01", "100", "101", `"70"`]),
  ("starch.max", ["100", "80", "90.25", "null", "1e400"]),
  ("fiber.min", ["0", "0.01", "1.5", "0.001", "[]"]),
  ("fiber.max", ["100", "1.49", "1.5", "4", "-1", "true"]),
]

fn members_under(prefix: Str, values: Map<Text, Text>) -> List<Text> {
  choices.filter_map(((path, _)) => {
    name = try path.strip_prefix(prefix)
    if name.has('.') { return none }
    "\"{name}\":{try values.get(path)}"
  })
}

// A body with just these values.
fn body_with(values: Map<Text, Text>) -> Text {
  limits = ["moisture", "starch", "fiber"].filter_map(name => {
    ends = members_under("{name}.", values)
    if ends.is_empty() { return none }
    "\"{name}\":\{{ends.join(",")}}"
  })

  members = members_under("", values) + ["\"limits\":\{{limits.join(",")}}"]
  "\{{members.join(",")}}"
}

test "each of a run of corrections is answered as typing the whole order again would be" {
  set_time_limit(120s)
  with_server(() => {
    var rng = random.new(each(1, 2, 3)), saved = 0
    var kept = Map<Text, Text>()
    for (path, values) in choices { kept[path] = values[0] }
    other = admin().post("/orders", body_with(kept))
    var shown = admin().post("/orders", body_with(kept))
    for _ in 0..150 {
      var sent = Map<Text, Text>(), whole = copy kept
      for (path, values) in choices {
        if rng.below(4) > 0 { continue }
        value = values[rng.below(values.size)]
        sent[path] = value
        whole[path] = value
      }

      (corrected, retyped) =
        (correct(2, body_with(sent)), admin().post("/orders", body_with(whole)))
      if retyped.status() == 201 {
        expect corrected.status() == 200 and terms_in(corrected) == terms_in(retyped)
        (kept, shown) = (whole, corrected)
        saved += 1
      } else {
        expect retyped.status() == 400 and corrected.status() == 400
        expect corrected.text_at("field") == retyped.text_at("field")
      }

      expect admin().get("/orders/2").body == shown.body
    }

    expect 30 < saved < 120
    expect admin().get("/orders/1").body == other.body
  })
}
