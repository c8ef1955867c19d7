// Short ways to call the server in a scene, and to read its replies.
import json
import server/scenarios { Reply, TestClient, as_user }
import /src/main { admin_token }
import /src/samples { days_ago }

// ## Callers

pub fn with_token(name: Str, token: Str) -> TestClient {
  as_user(name).with_header("authorization", "Bearer {token}")
}

pub fn admin() -> TestClient { with_token("admin", admin_token) }

pub fn hire(role: Str) -> TestClient {
  body = json.object().put("name", "{role} worker").put("role", role).finish()
  id = admin().post("/accounts", body).int_at("id")
  with_token(role, admin().post("/accounts/{id}/token", "").text_at("token"))
}

// ## Members and lots

pub fn add_member(name: Str) -> Int {
  admin().post("/members", json.object().put("name", name).finish()).int_at("id")
}

pub fn deliver(lab: TestClient, member_id: Int, bags: Int, on: Str = "2027-03-01") -> Reply {
  body = json.object().put("member_id", member_id).put("bags", bags).put("delivered_on", on)
  lab.post("/lots", body.finish())
}

pub fn measure(
  lab: TestClient,
  lot: Int,
  moisture: Str,
  starch: Str = "75",
  fiber: Str = "2",
) -> Reply {
  lab.put("/lots/{lot}/results", "\{\"moisture\":{moisture},\"starch\":{starch},\"fiber\":{fiber}}")
}

pub fn record_check(lab: TestClient, lot: Int, verdict: Str) -> Reply {
  body = json.object().put("name", "cyanide").put("verdict", verdict)
  lab.post("/lots/{lot}/safety-checks", body.finish())
}

// Adds a lot that's measured and has passed its check, and returns its id.
pub fn stock_lot(
  member: Int,
  bags: Int,
  moisture: Str,
  age: Int = 0,
  starch: Str = "75",
  fiber: Str = "2",
) -> Int {
  lot = deliver(admin(), member, bags, "{days_ago(age)}").int_at("id")
  expect measure(admin(), lot, moisture, starch, fiber).status() == 200
  expect record_check(admin(), lot, "passed").status() == 201
  lot
}

// Lots 1 to 5 have 20 bags each, and the oldest is first. Lots 1 and 3 are one member's.
pub fn stock_five_lots() {
  (ada, bola) = (add_member("Adaeze"), add_member("Bola"))
  for at, member in [ada, bola, ada, bola, bola] {
    _ = stock_lot(member, 20, "12", age: 50 - 10 * at)
  }
}

pub fn bags_left(lot: Int) -> Int { admin().get("/lots/{lot}").int_at("bags_left") }

pub fn all_bags_left() -> List<Int> {
  listed = admin().get("/lots")
  List.filled_by(listed.int_at("items.size"), at => listed.int_at("items.{at}.bags_left"))
}

// ## Orders

pub const moisture_to_12: Str = `{"moisture":{"max":12}}`
pub const moisture_to_13: Str = `{"moisture":{"max":13}}`

// `limits` and `batch_bags` are JSON, so that a test can send bad ones.
pub fn place(
  sales: TestClient,
  bags: Int,
  limits: Str = moisture_to_13,
  batch_bags: Str? = none,
) -> Reply {
  var members = "\"buyer\":\"Ibadan Bakery\",\"bags\":{bags}"
  if batch_bags is some(size) { members += ",\"batch_bags\":{size}" }
  sales.post("/orders", "\{{members},\"limits\":{limits}}")
}

pub fn correct(order: Int, body: Str) -> Reply { admin().patch("/orders/{order}", body) }

pub fn fill(sales: TestClient, order: Int) -> Reply { sales.post("/orders/{order}/fill", "") }

// ## Replies

pub fn is_refused_for(reply: Reply, field: Str) -> Bool {
  reply.status() == 400 and reply.text_at("field") == field
}

// An order as it's shown, but for its id and when it was entered.
pub fn terms_in(order: Reply) -> Text {
  order.body.replace("\"id\":{order.int_at("id")},", "").replace(order.text_at("created_at"), "")
}

// Each lot's id and bags, at the top of the sheet or under a path.
pub fn lots_in(sheet: Reply, under: Str = "") -> List<(Int, Int)> {
  List.filled_by(sheet.int_at("{under}lots.size"), at => {
    (sheet.int_at("{under}lots.{at}.lot_id"), sheet.int_at("{under}lots.{at}.bags"))
  })
}

pub fn batches_in(sheet: Reply) -> List<List<(Int, Int)>> {
  List.filled_by(sheet.int_at("batches.size"), at => lots_in(sheet, "batches.{at}."))
}
