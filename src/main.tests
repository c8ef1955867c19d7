// These tests run the real server beside an empty database, on a simulated network and clock.
import json
import keys { FakeKeys }
import random
import sim { FaultKind }
import sql
import tasks
import server/access_test { Customer }
import server/db { Schema }
import server/scenarios {
  Reply, TestClient, anonymous, as_user, becomes_true, checkpoint, set_peer, wait,
}
import server/test_db
import ./blend { Lot }
import ./large_model
import ./model
import ./samples { days_ago }

with scenarios

const admin_token: Str = "the admin's token for tests"

// The test database accepts any client, so its password is empty.
with Keys, KeyChecks =
  FakeKeys.with_keys([("DATABASE_URL", "".bytes), ("ADMIN_TOKEN", admin_token.bytes)])

fn with_server(scene: fn()) { test_db.run(main, database.Migrations.steps, scene) }

// The migrations of a release from before the first one whose SQL has these words.
fn migrations_before(words: Str) -> List<db.Step> {
  steps = database.Migrations.steps
  at = steps.find_where(step => step.statement().with_placeholders().contains(words))
  copy steps[..at else panic("a migration has those words")]
}

fn with_token(name: Str, token: Str) -> TestClient {
  as_user(name).with_header("authorization", "Bearer {token}")
}

fn admin() -> TestClient { with_token("admin", admin_token) }

fn hire(role: Str) -> TestClient {
  body = json.object().put("name", "{role} worker").put("role", role).finish()
  id = admin().post("/accounts", body).int_at("id")
  with_token(role, admin().post("/accounts/{id}/token", "").text_at("token"))
}

// ## Requests that overlap

// Starts `second` that many milliseconds after `first`, or before it if the delay is negative.
fn race<A, B>(delay: Int, first: fn() -> A, second: concurrent fn() -> B) -> (A, B) {
  tasks.all(
    () => {
      wait(1ms * max(0, -delay))
      first()
    },
    () => {
      wait(1ms * max(0, delay))
      second()
    },
  )
}

// `round` runs a race with that delay, and returns its outcome. This expects the rounds that
// overlap to have just the outcomes of the two that don't, and both of those. It returns those two,
// beginning with the one in which the race's `second` came first.
fn expect_one_at_a_time<T: Key + Copy>(round: fn(Int) -> T) -> (T, T) {
  apart = [-1_000, 1_000].map(delay => round(delay))
  overlapping = List.filled_by(20, step => round(3 * step))
  expect Set.of(overlapping) == Set.of(apart)
  (apart[0], apart[1])
}

// ## Accounts and members

test "only a manager hands out tokens, and a token ends when it's replaced or revoked" {
  with_server(() => {
    worker = hire(each("lab", "sales"))
    expect worker.get("/members").status() == 200
    expect worker.post("/accounts", `{"name":"me","role":"manager"}`).status() == 403
    expect worker.post("/accounts/1/token", "").status() == 403
    expect admin().get("/accounts").int_at("items.1.id") == 2

    renewed = with_token("renewed", admin().post("/accounts/2/token", "").text_at("token"))
    expect worker.get("/members").status() == 401 and renewed.get("/members").status() == 200
    expect admin().delete("/accounts/2/token").status() == 204
    expect renewed.get("/members").status() == 401
  })
}

test "a manager who's being revoked can't keep their access by renewing their own token" {
  with_server(() => {
    expect hire("manager").get("/accounts").status() == 200
    for delay in 0..20 {
      leaver = with_token("leaver", admin().post("/accounts/2/token", "").text_at("token"))
      (renewal, revoke) = race(
        delay,
        () => leaver.post("/accounts/2/token", ""),
        () => admin().delete("/accounts/2/token"),
      )

      expect revoke.status() == 204
      if renewal.status() == 401 { continue }
      expect with_token("renewed", renewal.text_at("token")).get("/accounts").status() == 401
    }
  })
}

test "a manager isn't told that the admin's token was revoked, since it's a setting" {
  with_server(() => {
    expect hire("manager").delete("/accounts/1/token").status() == 409
    expect admin().get("/accounts").status() == 200
  })
}

test "a token that an earlier release stored for the admin has ended" {
  earlier = migrations_before("add constraint admin_has_no_stored_token")
  stored: [Sql] = [
    """
      update account set token_hash = sha256('the admin''s second token');
      insert into account (name, role, token_hash) values ('lab', 'lab', sha256('the lab''s own token'))
      """,
  ]
  test_db.run(main, earlier, inserts: stored, () => {
    expect with_token("second", "the admin's second token").get("/members").status() == 401
    expect with_token("lab", "the lab's own token").get("/members").status() == 200
    expect breaks("admin_has_no_stored_token", "update account set token_hash = 'x' where id = 1")
  })
}

test "on every account, a token works until a revoke or a replacement succeeds, and no longer" {
  with_server(() => {
    var holders: List<TestClient> = [admin(), hire("lab"), hire("sales"), hire("manager")]
    manager = hire("manager")
    for method in each(["POST", "POST", "DELETE"], ["DELETE", "POST", "DELETE"]) {
      for at, edit holder in holders {
        before = holder.get("/members").status()
        reply = manager.call(method, "/accounts/{at + 1}/token", "")
        expect holder.get("/members").status() == if reply.status() < 300 { 401 } else { before }
        if reply.status() != 201 { continue }

        holder = with_token("renewed", reply.text_at("token"))
        expect holder.get("/members").status() == 200
      }
    }
  })
}

test "a manager adds a member, and a stranger can't" {
  with_server(() => {
    expect admin().post("/members", `{"name":"Adaeze"}`).text_at("name") == "Adaeze"
    expect admin().get("/members").text_at("items.0.name") == "Adaeze"
    expect admin().post("/members", `{"name":" "}`).status() == 400
    expect anonymous().post("/members", `{"name":"Bola"}`).status() == 401
    expect with_token("guess", "not the admin's token").post("/members", "\{}").status() == 401
  })
}

// ## Lots

fn add_member(name: Str) -> Int {
  admin().post("/members", json.object().put("name", name).finish()).int_at("id")
}

fn deliver(lab: TestClient, member_id: Int, bags: Int, on: Str = "2027-03-01") -> Reply {
  body = json.object().put("member_id", member_id).put("bags", bags).put("delivered_on", on)
  lab.post("/lots", body.finish())
}

test "the lab records deliveries, and sales can only read them" {
  with_server(() => {
    (lab, sales) = (hire("lab"), hire("sales"))
    (ada, bola) = (add_member("Adaeze"), add_member("Bola"))
    expect deliver(lab, ada, 40, "2027-02-10").status() == 201
    expect deliver(lab, bola, 25).int_at("bags_left") == 25
    expect deliver(sales, bola, 25).status() == 403
    expect sales.get("/lots/1").text_at("delivered_on") == "2027-02-10"
    expect sales.get("/lots/3").status() == 404
    expect sales.get("/lots").int_at("items.size") == 2
    expect sales.get("/lots?member_id={bola}").int_at("items.0.id") == 2
  })
}

test "a delivery needs a member, whole bags and a day that has come" {
  with_server(() => {
    ada = add_member("Adaeze")
    expect deliver(admin(), 99, 1).text_at("field") == "member_id"
    for bags in [-1, 0, 10_001] { expect deliver(admin(), ada, bags).status() == 400 }
    expect admin().post("/lots", `{"member_id":1,"bags":2.5}`).status() == 400
    for on in ["2027-03-02", "0227-03-01"] {
      expect deliver(admin(), ada, 1, on).text_at("field") == "delivered_on"
    }

    wait(14h + 30m)  // It's now 23:30 in UTC, and tomorrow in Nigeria.
    expect admin().post("/lots", `{"member_id":1,"bags":1}`).text_at("delivered_on") == "2027-03-02"
  })
}

test "a lot can be recounted, or written off" {
  with_server(() => {
    _ = deliver(admin(), add_member("Adaeze"), 40)
    expect admin().patch("/lots/1", `{"delivered_on":"2027-02-01"}`).int_at("bags") == 40
    expect admin().patch("/lots/1", `{"delivered_on":"2028-02-01"}`).status() == 400
    expect admin().get("/lots?in_stock=true").int_at("items.size") == 1
    expect admin().patch("/lots/1", `{"bags":0}`).text_at("delivered_on") == "2027-02-01"
    expect admin().get("/lots?in_stock=true").int_at("items.size") == 0
  })
}

test "a retried delivery isn't counted twice" {
  with_server(() => {
    (lab, ada) = (hire("lab").with_header("idempotency-key", "k"), add_member("Adaeze"))
    _ = simulate(only: [:lost_reply], () => deliver(lab, ada, 40))
    expect deliver(lab, ada, 40).status() == 201
    expect admin().get("/lots").int_at("items.size") == 1
  })
}

// ## Results and safety checks

fn measure(
  lab: TestClient,
  lot: Int,
  moisture: Str,
  starch: Str = "75",
  fiber: Str = "2",
) -> Reply {
  lab.put("/lots/{lot}/results", "\{\"moisture\":{moisture},\"starch\":{starch},\"fiber\":{fiber}}")
}

fn record_check(lab: TestClient, lot: Int, verdict: Str) -> Reply {
  body = json.object().put("name", "cyanide").put("verdict", verdict)
  lab.post("/lots/{lot}/safety-checks", body.finish())
}

test "results are kept exactly, and any that would need rounding are refused" {
  with_server(() => {
    lab = hire("lab")
    lot = deliver(lab, add_member("Adaeze"), 40).int_at("id")
    expect measure(lab, lot, "12.01").json_at("results")
      == `{"moisture":12.01,"starch":75.00,"fiber":2.00}`
    for bad in ["12.004", "-0.01", "100.01", "null"] {
      expect measure(lab, lot, bad).status() == 400
    }

    expect measure(lab, 99, "12").status() == 404
    expect measure(hire("sales"), lot, "9").status() == 403
    expect lab.get("/lots/{lot}").json_at("results.moisture") == "12.01"
  })
}

// Runs a statement that doesn't come through the server, and returns why it was rejected, if it
// was.
fn rejection_of(statement: sql.Statement) -> Text? {
  with db.Pool = db.new_pool(), db.Db = test_db.of_scene() {
    _ = db.execute(statement) catch e { return e.operator_message() }
  }

  none
}

// Whether that rule of the database rejects the statement.
fn breaks(rule: Str, statement: sql.Statement) -> Bool {
  rejection_of(statement) is some(why) and why.contains(rule)
}

// A statement that fills order 1. Each draw is a batch, a lot and its bags.
fn fill_in_sql(draws: [(Int, Int, Int)], moisture_error: Int = 0) -> sql.Statement {
  (numbers, lot_ids, bags) = (draws.map(d => d.0), draws.map(d => d.1), draws.map(d => d.2))
  """
    with taken as (
        select * from unnest({numbers}::bigint[], {lot_ids}::bigint[], {bags}::bigint[])
          as t(batch, lot_id, bags)),
      drawn as (
        update lot set bags_drawn = (select sum(taken.bags) from taken where lot_id = lot.id)
        where id in (select lot_id from taken)),
      filled as (update sales_order set status = 'filled' where id = 1)
    insert into draw (order_id, batch, lot_id, bags, moisture, starch, fiber)
    select 1, batch, lot_id, taken.bags, moisture + {moisture_error}, starch, fiber
    from taken join lot on id = lot_id
    """
}

test "a failed safety check is final" {
  with_server(() => {
    lab = hire("lab")
    expect deliver(lab, add_member("Adaeze"), 40).text_at("safety") == "unchecked"
    expect record_check(hire("sales"), 1, "passed").status() == 403
    expect record_check(lab, 99, "passed").status() == 404
    expect record_check(lab, 1, "passed").text_at("safety") == "passed"
    expect record_check(lab, 1, "failed").text_at("safety") == "failed"
    expect record_check(lab, 1, "passed").text_at("safety") == "failed"
    expect breaks("safety_check_is_final", "update safety_check set verdict = 'passed'")
    expect breaks("safety_check_is_kept", "delete from safety_check")
    expect lab.get("/lots").int_at("items.0.safety_checks.size") == 3
  })
}

// ## Orders

const moisture_to_12: Str = `{"moisture":{"max":12}}`
const moisture_to_13: Str = `{"moisture":{"max":13}}`

// `limits` and `batch_bags` are JSON, so that a test can send bad ones.
fn place(
  sales: TestClient,
  bags: Int,
  limits: Str = moisture_to_13,
  batch_bags: Str? = none,
) -> Reply {
  var members = "\"buyer\":\"Ibadan Bakery\",\"bags\":{bags}"
  if batch_bags is some(size) { members += ",\"batch_bags\":{size}" }
  sales.post("/orders", "\{{members},\"limits\":{limits}}")
}

test "sales enters an order, and may cancel it" {
  with_server(() => {
    (lab, sales) = (hire("lab"), hire("sales"))
    limits = `{"moisture":{"min":8.00,"max":12.50},"starch":{"min":70.00,"max":90.00},`
      + `"fiber":{"min":0.50,"max":2.00}}`
    expect place(sales, 30, limits).status() == 201
    expect lab.get("/orders/1").json_at("limits") == limits
    expect place(sales, 5).json_at("limits.fiber") == `{"min":0.00,"max":100.00}`
    expect place(lab, 5).status() == 403 and lab.post("/orders/1/cancel", "").status() == 403

    expect sales.post("/orders/1/cancel", "").text_at("status") == "canceled"
    expect sales.post("/orders/1/cancel", "").text_at("code") == "canceled"
    expect sales.get("/orders?status=open").int_at("items.0.id") == 2
    expect breaks("closed_order_is_final", "update sales_order set status = 'open'")
  })
}

test "a limit that's backward, misspelled or too fine is refused, and not ignored" {
  with_server(() => {
    for limits in [
      `{"moisture":{"min":13,"max":12}}`,
      `{"fibre":{"max":2}}`,
      `{"fiber":{"maximum":2}}`,
      `{"fiber":{"max":1.999}}`,
      `{"starch":{"min":101}}`,
    ] {
      expect place(admin(), 5, limits).status() == 400
    }

    for bags in [0, 10_001] { expect place(admin(), bags).status() == 400 }
  })
}

// ## Matching

// Adds a lot that's measured and has passed its check, and returns its id.
fn stock_lot(
  member: Int,
  bags: Int,
  moisture: Str,
  age: Int = 0,
  starch: Str = "75",
  fiber: Str = "2",
) -> Int {
  lot = deliver(admin(), member, bags, "{days_ago(age)}").int_at("id")
  expect measure(admin(), lot, moisture, starch, fiber).status() == 200
  expect record_check(admin(), lot, "passed").status() == 201
  lot
}

test "a match shows the mixing sheet, and draws nothing" {
  with_server(() => {
    (ada, bola) = (add_member("Adaeze"), add_member("Bola"))
    _ = (stock_lot(ada, 20, "10"), stock_lot(bola, 20, "15", age: 28), place(admin(), 10))
    found = hire("sales").get("/orders/1/match")
    expect found.text_at("outcome") == "blend"
    expect found.json_at("averages") == `{"moisture":13.00,"starch":75.00,"fiber":2.00}`
    expect found.json_at("contributions")
      == `[{"member":{"id":1,"name":"Adaeze"},"bags":4},{"member":{"id":2,"name":"Bola"},"bags":6}]`
    expect found.text_at("lots.1.delivered_on") == "2027-02-01"
    expect admin().get("/lots/1").int_at("bags_left") == 20
    expect admin().get("/orders/2/match").status() == 404
  })
}

fn has_one_batch(sheet: Reply) -> Bool {
  sheet.int_at("batches.size") == 1
    and sheet.int_at("batches.0.number") == 1
    and ["bags", "averages", "lots", "contributions"].all(field => {
      sheet.json_at("batches.0.{field}") == sheet.json_at(field)
    })
}

test "an order that's mixed all at once has one batch, which is the same as the top of its sheet" {
  with_server(() => {
    _ = (stock_lot(add_member("Adaeze"), 20, "10"), stock_lot(add_member("Bola"), 20, "15"))
    _ = place(admin(), 10)
    expect has_one_batch(admin().get("/orders/1/match")) and has_one_batch(fill(admin(), 1))
  })
}

test "with no match, the measure at fault is named" {
  with_server(() => {
    _ = (stock_lot(add_member("Adaeze"), 20, "13.01"), place(admin(), 10))
    expect admin().get("/orders/1/match").body
      == `{"outcome":"no_match","reason":"out_of_reach","measures":["moisture"],`
        + `"message":"No blend is within the limits on moisture."}`
  })
}

test "a lot is only offered once it has results and a pass, and until it fails" {
  with_server(() => {
    ada = add_member("Adaeze")
    _ = (deliver(admin(), ada, 20), deliver(admin(), ada, 20), place(admin(), 10))
    _ = (measure(admin(), 1, "12"), record_check(admin(), 2, "passed"))
    expect admin().get("/orders/1/match").text_at("reason") == "too_few_bags"
    _ = record_check(admin(), 1, "passed")
    expect admin().get("/orders/1/match").int_at("lots.0.lot_id") == 1
    _ = (record_check(admin(), 1, "failed"), record_check(admin(), 1, "passed"))
    expect admin().get("/orders/1/match").text_at("reason") == "too_few_bags"
  })
}

// ## Filling

fn fill(sales: TestClient, order: Int) -> Reply { sales.post("/orders/{order}/fill", "") }

fn bags_left(lot: Int) -> Int { admin().get("/lots/{lot}").int_at("bags_left") }

test "filling an order draws the bags that the match showed, once" {
  with_server(() => {
    (ada, sales) = (add_member("Adaeze"), hire("sales"))
    _ = (stock_lot(ada, 20, "10"), stock_lot(ada, 20, "15"), place(sales, 10))
    shown = sales.get("/orders/1/match").body
    expect sales.get("/orders/1/sheet").text_at("code") == "not_filled"
    expect fill(hire("lab"), 1).status() == 403
    expect fill(sales, 1).body == shown and fill(sales, 1).body == shown
    expect sales.get("/orders/1/sheet").body == shown
    expect (bags_left(1), bags_left(2)) == (16, 14)
    expect sales.get("/orders/1").text_at("status") == "filled"
    expect sales.post("/orders/1/cancel", "").text_at("code") == "filled"
    expect sales.get("/orders/1/match").text_at("code") == "filled"
    expect admin().patch("/lots/1", `{"bags":3}`).text_at("code") == "already_drawn"
    expect admin().patch("/lots/1", `{"bags":4}`).int_at("bags_left") == 0
  })
}

test "a fill or a cancel that asks for part of an order, or for a dry run, is refused" {
  with_server(() => {
    (lab, sales, part) = (hire("lab"), hire("sales"), `{"bags":5}`)
    _ = (stock_lot(add_member("Adaeze"), 40, "12"), place(sales, 20, moisture_to_12))
    expect is_refused_for(sales.post("/orders/1/fill", part), "bags")
    expect sales.post("/orders/1/fill?dry_run=true", "").status() == 400
    for body in ["[]", "five bags"] { expect sales.post("/orders/1/fill", body).status() == 400 }
    expect is_refused_for(sales.post("/orders/1/cancel", part), "bags")
    expect anonymous().post("/orders/1/fill", part).status() == 401
    expect lab.post("/orders/1/fill", part).status() == 403
    expect sales.get("/orders/1").text_at("status") == "open" and bags_left(1) == 40

    sheet = sales.post("/orders/1/fill", `{}`)
    expect sheet.status() == 200 and bags_left(1) == 20
    expect fill(sales, 1).body == sheet.body
    expect is_refused_for(sales.post("/orders/1/fill", part), "bags")
  })
}

test "a loose order leaves the best flour for the strict one that follows" {
  with_server(() => {
    ada = add_member("Adaeze")
    (best, plain) = each((1, 2), (2, 1))
    for lot in 1..=2 {
      (starch, fiber) = if lot == best { ("84", "1") } else { ("66", "3.5") }
      _ = stock_lot(ada, 20, "12", starch: starch, fiber: fiber)
    }

    _ = place(admin(), 20, moisture_to_13)
    _ = place(admin(), 20, `{"moisture":{"max":13},"starch":{"min":80},"fiber":{"max":1.5}}`)
    for (order, lot) in [(1, plain), (2, best)] {
      shown = admin().get("/orders/{order}/match")
      expect shown.int_at("lots.0.lot_id") == lot
      expect fill(admin(), order).body == shown.body and bags_left(lot) == 0
    }
  })
}

test "an order with no match stays open until flour comes, and a canceled one isn't filled" {
  with_server(() => {
    ada = add_member("Adaeze")
    _ = (stock_lot(ada, 20, "14"), place(admin(), 10), place(admin(), 10))
    refused = fill(admin(), 1)
    expect refused.status() == 422 and refused.text_at("measures.0") == "moisture"
    expect bags_left(1) == 20

    _ = (stock_lot(ada, 20, "12"), admin().post("/orders/2/cancel", ""))
    expect fill(admin(), 1).status() == 200
    expect fill(admin(), 2).text_at("code") == "canceled"
    expect (bags_left(1), bags_left(2)) == (15, 15)
  })
}

test "a sheet keeps the results that it was mixed by, but shows a later failure" {
  with_server(() => {
    _ = (stock_lot(add_member("Adaeze"), 20, "12"), place(admin(), 10), fill(admin(), 1))
    _ = (measure(admin(), 1, "14"), record_check(admin(), 1, "failed"))
    sheet = admin().get("/orders/1/sheet")
    expect sheet.json_at("lots.0.results.moisture") == "12.00"
    expect sheet.text_at("lots.0.safety") == "failed"
  })
}

test "each filled order's sheet credits its own members, even once their lots are used up" {
  with_server(() => {
    // No lot has its member's id, and the oldest lot isn't the first.
    (bola, ada, other_ada) = (add_member("Bola"), add_member("Ada"), add_member("Ada"))
    _ = stock_lot(ada, 9, "12", age: 26)
    _ = stock_lot(other_ada, 3, "12", age: 27)
    _ = stock_lot(ada, 2, "12", age: 28)
    _ = stock_lot(bola, 8, "12", age: 25)
    sheets = [1, 2].map(order => {
      _ = place(admin(), 11)
      fill(admin(), order)
    })

    expect sheets[0].json_at("contributions")
      == `[{"member":{"id":2,"name":"Ada"},"bags":8},{"member":{"id":3,"name":"Ada"},"bags":3}]`
    expect sheets[1].json_at("contributions")
      == `[{"member":{"id":2,"name":"Ada"},"bags":3},{"member":{"id":1,"name":"Bola"},"bags":8}]`
    for lot in 1..=4 {
      expect measure(admin(), lot, "14", "60", "4").int_at("bags_left") == 0
    }

    correction = `"corrected_results":{"moisture":14.00,"starch":60.00,"fiber":4.00},`
    for at, sheet in sheets {
      expect admin().get("/orders/{at + 1}/sheet").body
        == sheet.body.replace(`"safety"`, correction + `"safety"`)
    }
  })
}

test "an order that an earlier release filled has one batch, as does one that it left open" {
  earlier = migrations_before("add batch_bags")
  stored: [Sql] = [
    """
      insert into member (name) values ('Adaeze');
      insert into lot (member_id, delivered_on, bags, moisture, starch, fiber)
        values (1, '2027-02-01', 20, 10, 75, 2), (1, '2027-02-01', 20, 15, 75, 2);
      insert into safety_check (lot_id, name, verdict) select id, 'cyanide', 'passed' from lot;
      insert into sales_order
          (buyer, bags, moisture_min, moisture_max, starch_min, starch_max, fiber_min, fiber_max)
        select 'Ibadan Bakery', 10, 0, 13, 0, 100, 0, 100 from generate_series(1, 2);
      with drawn as (update lot set bags_drawn = case id when 1 then 4 else 6 end returning *),
        filled as (update sales_order set status = 'filled' where id = 1)
      insert into draw select 1, id, bags_drawn, moisture, starch, fiber from drawn
      """,
  ]
  test_db.run(main, earlier, inserts: stored, () => {
    sheet = admin().get("/orders/1/sheet")
    expect has_one_batch(sheet) and sheet.int_at("lots.1.bags") == 6
    expect fill(admin(), 2).body == sheet.body

    _ = measure(admin(), 2, "15", fiber: "2.01")
    expect admin().get("/orders/1/sheet").json_at("lots.1.corrected_results.fiber") == "2.01"
  })
}

test "the orders that drew from a lot can be listed" {
  with_server(() => {
    ada = add_member("Adaeze")
    _ = (stock_lot(ada, 10, "12", age: 28), stock_lot(ada, 10, "12"))
    for order in 1..=2 { _ = (place(admin(), 10), fill(admin(), order)) }
    listed = admin().get("/orders?lot_id=2")
    expect listed.int_at("items.size") == 1 and listed.int_at("items.0.id") == 2
  })
}

test "orders that are filled at once share out the stock, and take no more than there is" {
  with_server(() => {
    ada = add_member("Adaeze")
    for age in [28, 27, 26] { _ = stock_lot(ada, 10, "12", age) }
    for _ in 0..6 { _ = place(admin(), 7) }
    statuses = tasks.map_index(6, at => fill(admin(), at + 1).status())
    expect statuses.sorted() == [200, 200, 200, 200, 422, 422]
    expect (bags_left(1), bags_left(2), bags_left(3)) == (0, 0, 2)
  })
}

// A real server turns fills away if they use too much CPU time. Here their work is counted by their
// calls to the database, since each search reads the stock.
fn fills_without_waste(orders: Int, lot_bags: Int, order_bags: Int) {
  with_server(() => {
    ada = add_member("Adaeze")
    for at in 0..(2 * orders * order_bags).ceil_div(lot_bags) {
      _ = stock_lot(ada, lot_bags, "12", age: at)
    }

    for _ in 0..2 * orders { _ = place(admin(), order_bags) }
    start = checkpoint().requests
    for order in 1..=orders { expect fill(admin(), order).status() == 200 }
    middle = checkpoint().requests
    statuses = tasks.map_index(orders, at => fill(admin(), orders + at + 1).status())
    expect statuses.all(status => status == 200)
    expect checkpoint().requests - middle <= 4 * (middle - start)
  })
}

test "forty fills that all want the oldest lot don't keep searching for the same flour" {
  set_time_limit(120s)
  fills_without_waste(orders: 40, lot_bags: 10, order_bags: 10)
}

test "fills that come at once cost only a few times as much, however they share the lots" {
  set_time_limit(5m)
  fills_without_waste(orders: each(5, 30), lot_bags: 10, order_bags: each(4, 15, 20))
}

test "an order that's filled twice at once is drawn once" {
  with_server(() => {
    _ = (stock_lot(add_member("Adaeze"), each(10, 30), "12"), place(admin(), 10))
    before = bags_left(1)
    expect tasks.map_index(3, _ => fill(admin(), 1).status()) == [200, 200, 200]
    expect bags_left(1) == before - 10
  })
}

// Fills orders that all want the same lots, twice each. The database is slow, so they wait long for
// their turns. Returns each order's two replies in the order they came, and how long the second
// took once the first had come.
fn fill_crowd_twice(
  orders: Int,
  batch_bags: Str,
  repeat_after: Duration,
) -> List<(Reply, Reply, Duration)> {
  ada = add_member("Adaeze")
  for age in 0..orders {
    _ = (stock_lot(ada, 4, "12", age), place(admin(), 4, moisture_to_12, batch_bags))
  }

  set_peer("sql", :slow(100ms))
  tasks.map_index(orders, at => {
    wait(200ms * at)  // All at once, they'd also wait for the database's connections and locks.
    repeated_at = Clock.now() + repeat_after
    replies = tasks
      .map([0s, repeat_after], delay => {
        wait(delay)
        (fill(admin(), at + 1), Clock.now())
      })
      .sorted_by(((_, came)) => came)
    (replies[0].0, replies[1].0, replies[1].1 - max(replies[0].1, repeated_at))
  })
}

test "a repeated fill doesn't wait for other loads once its own has been filled" {
  set_time_limit(120s)
  with_server(() => {
    for (first, repeat, later_by) in fill_crowd_twice(6, "2", 0s) {
      expect first.status() == 200 and repeat.body == first.body and later_by < 2s
    }

    expect all_bags_left().sum() == 0
  })
}

test "once one fill of an order has its sheet, so does the other, however long the queue is" {
  set_time_limit(5m)

  // So many fills would use up the usual 16 connections to so slow a database.
  test_db.run(main, database.Migrations.steps, settings: ["SQL_POOL=64"], () => {
    var statuses = Set<Int>()
    for (first, repeat, later_by) in fill_crowd_twice(80, each("null", "2"), each(0s, 700ms, 5s)) {
      if first.status() == 200 { expect repeat.body == first.body and later_by < 2s }
      statuses.add(first.status())
    }

    expect statuses == Set.of([200, 503])  // The queue is longer than a fill may wait.
  })
}

// A search takes none of a test's time, so this holds a request up as it reads the stock instead,
// and does something else meanwhile.
fn held_up(seconds: Int, request: concurrent fn() -> Reply, meanwhile: fn()) -> Reply {
  (_, reply, _) = tasks.all(
    () => {
      wait(500ms)
      meanwhile()
    },
    () => {
      wait(200ms)
      request()
    },
    () => with db.Pool = db.new_pool(), db.Db = test_db.of_scene() {
      // A transaction that's idle for long is rolled back.
      db.transaction_no_retry(
        tx => for _ in 0..seconds {
          _ = tx.try_execute("lock table member")
          wait(1s)
        }
      )
    },
  )
  reply
}

// As if through another copy of the server, order 1 is corrected, and gets 10 bags of the one lot.
fn fill_by_hand() {
  expect rejection_of("update sales_order set moisture_max = 12") is none
  expect rejection_of(fill_in_sql([(1, 1, 10)])) is none
}

test "however a fill would have ended, it gets the sheet if its order was filled meanwhile" {
  with_server(() => {
    // The first has a blend and the second has none. The longer hold outlasts a fill's time.
    (limits, seconds) = (each(`{}`, `{"moisture":{"max":11}}`), each(1, 32))
    _ = (stock_lot(add_member("Adaeze"), 30, "12"), place(admin(), 10, limits))
    reply = held_up(seconds, () => fill(admin(), 1), fill_by_hand)
    expect reply.status() == 200 and reply.body == admin().get("/orders/1/sheet").body
    expect bags_left(1) == 20
  })
}

fn record_lot(member: Int, lot: Lot) {
  id = deliver(admin(), member, lot.bags_left, "{lot.delivered_on}").int_at("id")
  _ = admin().put("/lots/{id}/results", json.encode(lot.results))
  for verdict in lot.checks { _ = record_check(admin(), id, verdict.name) }
}

// The search's proofs start from the lots that it's given. This also covers reading them.
test "each of a run of orders gets the best blend of what's left of 120 lots" {
  set_time_limit(5m)
  with_server(() => {
    ada = add_member("Adaeze")
    var stock = large_model.real_world(1, 120).1, statuses = Set<Int>()
    for lot in stock { record_lot(ada, lot) }
    for order in 1..=30 {
      wanted = large_model.real_world(u64(order), 0).0
      _ = place(admin(), wanted.bags, json.encode(wanted.limits))
      (reply, best) = (fill(admin(), order), large_model.best_rank(wanted, stock))
      expect reply.status() == if best is none { 422 } else { 200 }
      statuses.add(reply.status())
      if best is none { continue }

      var counts = List.filled(stock.size, 0)
      for line in 0..reply.int_at("lots.size") {
        counts[reply.int_at("lots.{line}.lot_id") - 1] += reply.int_at("lots.{line}.bags")
      }

      expect model.rank(wanted, stock, counts) == best
      for at, bags in counts { stock[at].bags_left -= bags }
    }

    expect statuses.size == 2
  })
}

test "orders get the last bags of the first, the middle and the last of 2,000 lots" {
  set_time_limit(120s)
  stored: [Sql] = [
    """
      insert into member (name) values ('Adaeze');
      insert into lot (member_id, delivered_on, bags, moisture, starch, fiber)
        select 1, '2027-02-01', 2, case when n in (1, 1000, 2000) then 13 else 14 end, 75, 2
        from generate_series(1, 2000) n;
      insert into safety_check (lot_id, name, verdict) select id, 'cyanide', 'passed' from lot
      """,
  ]
  test_db.run(main, database.Migrations.steps, inserts: stored, () => {
    for order in 1..=6 {
      _ = place(admin(), 1)
      expect fill(admin(), order).status() == 200
    }

    expect (bags_left(1), bags_left(1_000), bags_left(2_000)) == (0, 0, 0)
  })
}

// ## Batches

// Lots 1 to 5 have 20 bags each, and the oldest is first. Lots 1 and 3 are one member's.
fn stock_five_lots() {
  (ada, bola) = (add_member("Adaeze"), add_member("Bola"))
  for at, member in [ada, bola, ada, bola, bola] {
    _ = stock_lot(member, 20, "12", age: 50 - 10 * at)
  }
}

// Each lot's id and bags, at the top of the sheet or under a path.
fn lots_in(sheet: Reply, under: Str = "") -> List<(Int, Int)> {
  List.filled_by(sheet.int_at("{under}lots.size"), at => {
    (sheet.int_at("{under}lots.{at}.lot_id"), sheet.int_at("{under}lots.{at}.bags"))
  })
}

fn batches_in(sheet: Reply) -> List<List<(Int, Int)>> {
  List.filled_by(sheet.int_at("batches.size"), at => lots_in(sheet, "batches.{at}."))
}

fn all_bags_left() -> List<Int> {
  listed = admin().get("/lots")
  List.filled_by(listed.int_at("items.size"), at => listed.int_at("items.{at}.bags_left"))
}

test "an order shows its batch size wherever it's shown, if it has one" {
  with_server(() => {
    expect place(admin(), 200, moisture_to_12, batch_bags: "2").int_at("batch_bags") == 2
    expect admin().get("/orders/1").int_at("batch_bags") == 2
    expect admin().get("/orders").int_at("items.0.batch_bags") == 2
    expect admin().post("/orders/1/cancel", "").int_at("batch_bags") == 2
    for plain in [place(admin(), 200), place(admin(), 200, moisture_to_12, batch_bags: "null")] {
      expect plain.status() == 201 and not plain.contains("batch_bags")
    }
  })
}

test "a batch size is a whole number up to 10,000, and makes at most 100 batches" {
  with_server(() => {
    for (bags, size) in [(5, "0"), (5, "-1"), (5, "2.5"), (5, "10001"), (5, `"2"`), (201, "2")] {
      refused = place(admin(), bags, moisture_to_12, batch_bags: size)
      expect refused.status() == 400 and refused.text_at("field") == "batch_bags"
    }

    for (bags, size) in [(100, "1"), (10_000, "100"), (1, "10000")] {
      expect place(admin(), bags, moisture_to_12, batch_bags: size).status() == 201
    }

    expect breaks("at_most_100_batches", "update sales_order set batch_bags = 99")
  })
}

test "an order that's too large for three lots is filled in batches, once" {
  with_server(() => {
    stock_five_lots()
    _ = (place(admin(), 90, moisture_to_12), place(admin(), 90, moisture_to_12, batch_bags: "50"))
    expect fill(admin(), 1).body
      == `{"outcome":"no_match","reason":"too_few_bags","measures":[],`
        + `"message":"No three safe, tested lots hold 90 bags between them."}`

    shown = admin().get("/orders/2/match")
    expect batches_in(shown) == [[(1, 20), (2, 20), (3, 10)], [(3, 10), (4, 20), (5, 10)]]
    expect lots_in(shown) == [(1, 20), (2, 20), (3, 20), (4, 20), (5, 10)]
    expect shown.int_at("batches.0.number") == 1 and shown.int_at("batches.1.number") == 2
    for (under, ada, bola) in [("", 40, 50), ("batches.0.", 30, 20), ("batches.1.", 10, 30)] {
      expect shown.int_at("{under}bags") == ada + bola
      expect shown.int_at("{under}contributions.size") == 2
      expect shown.int_at("{under}contributions.0.bags") == ada
      expect shown.int_at("{under}contributions.1.bags") == bola
    }

    expect all_bags_left() == [20, 20, 20, 20, 20]
    for _ in 0..2 {
      expect fill(admin(), 2).body == shown.body and all_bags_left() == [0, 0, 0, 0, 10]
    }
  })
}

test "a lot that served two batches keeps its results in both, and shows a later failure" {
  with_server(() => {
    stock_five_lots()
    _ = (place(admin(), 90, moisture_to_12, batch_bags: "50"), fill(admin(), 1))
    _ = (measure(admin(), 3, "12.5"), record_check(admin(), 3, "failed"))
    sheet = admin().get("/orders/1/sheet")
    for line in ["lots.2", "batches.0.lots.2", "batches.1.lots.0"] {
      expect sheet.int_at("{line}.lot_id") == 3 and sheet.text_at("{line}.safety") == "failed"
      expect sheet.json_at("{line}.results.moisture") == "12.00"
    }

    expect admin().get("/orders?lot_id=3").int_at("items.size") == 1
  })
}

test "a sheet shows the lab's correction of a lot beside the results that it was mixed by" {
  with_server(() => {
    ada = add_member("Adaeze")
    _ = (
      stock_lot(ada, 10, "10"),
      stock_lot(ada, 10, "14"),
      place(admin(), 20, moisture_to_12, batch_bags: "10"),
    )
    first = fill(admin(), 1)
    expect batches_in(first) == [[(1, 5), (2, 5)], [(1, 5), (2, 5)]]
    expect not first.contains("corrected_results")

    _ = measure(admin(), 2, "21")
    sheet = admin().get("/orders/1/sheet")
    corrected = `{"moisture":21.00,"starch":75.00,"fiber":2.00}`
    for under in ["", "batches.0.", "batches.1."] {
      expect sheet.json_at("{under}lots.1.corrected_results") == corrected
      expect sheet.json_at("{under}lots.1.results") == corrected.replace("21.00", "14.00")
      expect not sheet.json_at("{under}lots.0").contains("corrected_results")
      expect sheet.json_at("{under}averages.moisture") == "12.00"
    }

    expect sheet.body.replace(",\"corrected_results\":{corrected}", "") == first.body
    expect fill(admin(), 1).body == sheet.body

    _ = measure(admin(), 2, "14")
    expect admin().get("/orders/1/sheet").body == first.body
  })
}

test "if one batch can't be made, nothing is drawn, and sales is told of a smaller load" {
  with_server(() => {
    ada = add_member("Adaeze")
    _ = (
      stock_lot(ada, 10, "10"),
      stock_lot(ada, 10, "14"),
      place(admin(), 20, moisture_to_12, batch_bags: "5"),
    )
    refused = fill(admin(), 1)
    expect refused.status() == 422 and refused.body == admin().get("/orders/1/match").body
    expect refused.body
      == `{"outcome":"no_match","reason":"out_of_reach","measures":["moisture"],`
        + `"message":"Batch 4 can't be made, with 15 bags possible before it. `
        + `No blend is within the limits on moisture.","batch":4,"bags_possible":15}`
    expect all_bags_left() == [10, 10] and admin().get("/orders/1").text_at("status") == "open"

    _ = place(admin(), 15, moisture_to_12, batch_bags: "5")
    sheet = fill(admin(), 2)
    expect batches_in(sheet) == [[(1, 3), (2, 2)], [(1, 3), (2, 2)], [(1, 3), (2, 2)]]
    for at in 0..3 {
      expect sheet.json_at("batches.{at}.averages.moisture") == "11.60"
    }
  })
}

fn stop_in(refused: Reply) -> (Text, Int, Int) {
  (refused.text_at("reason"), refused.int_at("batch"), refused.int_at("bags_possible"))
}

test "an earlier batch isn't rearranged to help a later one" {
  with_server(() => {
    ada = add_member("Adaeze")
    _ = (
      stock_lot(ada, 10, "10", age: 60),
      stock_lot(ada, 10, "14"),
      place(admin(), 20, moisture_to_12, batch_bags: "10"),
    )
    refused = fill(admin(), 1)
    expect stop_in(refused) == ("out_of_reach", 2, 10)
    expect refused.json_at("measures") == `["moisture"]`
  })
}

test "a last batch of one bag counts as one bag in the whole order's averages" {
  with_server(() => {
    ada = add_member("Adaeze")
    _ = (
      stock_lot(ada, 1, "11", age: 30),
      stock_lot(ada, 1, "11.01", age: 20),
      stock_lot(ada, 1, "11", age: 10),
    )
    _ = place(admin(), 3, moisture_to_12, batch_bags: "2")
    sheet = fill(admin(), 1)
    expect batches_in(sheet) == [[(1, 1), (2, 1)], [(3, 1)]]
    expect ["batches.0.", "batches.1.", ""].map(under => sheet.json_at("{under}averages.moisture"))
      == ["11.01", "11.00", "11.00"]
  })
}

test "an order that's smaller than its batch size is one batch, and is refused as batch 1" {
  with_server(() => {
    _ = (place(admin(), 30, moisture_to_12, batch_bags: "50"), place(admin(), 30, moisture_to_12))
    expect stop_in(fill(admin(), 1)) == ("too_few_bags", 1, 0)

    stock_five_lots()
    shown = admin().get("/orders/1/match")
    expect batches_in(shown) == [[(1, 20), (2, 10)]]
    expect admin().get("/orders/2/match").body == shown.body
  })
}

test "of two loads that are filled at once, the one that can't be finished draws nothing" {
  with_server(() => {
    stock_five_lots()
    _ = (
      place(admin(), 60, moisture_to_12, batch_bags: "30"),
      place(admin(), 60, moisture_to_12, batch_bags: "30"),
    )
    replies = tasks.map_index(2, at => fill(admin(), at + 1)).sorted_by(reply => reply.status())
    expect batches_in(replies[0]) == [[(1, 20), (2, 10)], [(2, 10), (3, 20)]]
    expect stop_in(replies[1]) == ("too_few_bags", 2, 30)
    expect all_bags_left() == [0, 0, 0, 20, 20]
  })
}

// ## Corrections

fn correct(order: Int, body: Str) -> Reply { admin().patch("/orders/{order}", body) }

// An order as it's shown, but for its id and when it was entered.
fn terms_in(order: Reply) -> Text {
  order.body.replace("\"id\":{order.int_at("id")},", "").replace(order.text_at("created_at"), "")
}

// Lot 1 has 10 dry bags and lot 2 has 10 damp ones. Returns an order for 20 in batches of 5.
fn place_refused_load() -> Reply {
  ada = add_member("Adaeze")
  _ = (stock_lot(ada, 10, "10"), stock_lot(ada, 10, "14"))
  place(admin(), 20, moisture_to_12, batch_bags: "5")
}

test "a refused load is cut to the bags possible, and is then filled under its own number" {
  with_server(() => {
    entered = place_refused_load()
    refused = fill(admin(), 1)
    expect refused.status() == 422 and refused.int_at("bags_possible") == 15

    wait(1h)
    corrected = correct(1, `{"bags":15}`)
    expect corrected.status() == 200
    expect corrected.body == entered.body.replace(`"bags":20`, `"bags":15`)
    expect admin().get("/orders/1").body == corrected.body
    listed = admin().get("/orders")
    expect listed.int_at("items.size") == 1 and listed.int_at("items.0.bags") == 15

    expect batches_in(fill(admin(), 1)) == [[(1, 3), (2, 2)], [(1, 3), (2, 2)], [(1, 3), (2, 2)]]
    expect all_bags_left() == [1, 4]
  })
}

test "an order's batch size can be changed or taken away, and nothing is reserved" {
  with_server(() => {
    _ = place_refused_load()
    expect correct(1, `{"batch_bags":10}`).int_at("batch_bags") == 10
    expect batches_in(admin().get("/orders/1/match")) == [[(1, 5), (2, 5)], [(1, 5), (2, 5)]]

    for shown in [correct(1, `{"batch_bags":null}`), admin().get("/orders/1")] {
      expect shown.status() == 200 and not shown.contains("batch_bags")
    }

    expect batches_in(admin().get("/orders/1/match")) == [[(1, 10), (2, 10)]]
    expect all_bags_left() == [10, 10]
  })
}

fn is_out_of_reach(order: Int, measure: Str) -> Bool {
  refused = admin().get("/orders/{order}/match")
  refused.text_at("reason") == "out_of_reach" and refused.json_at("measures") == "[\"{measure}\"]"
}

test "one end of one limit can be moved or lifted, and the others stay" {
  with_server(() => {
    _ = stock_lot(add_member("Adaeze"), 20, "13")
    _ = place(admin(), 10, `{"moisture":{"min":8,"max":12},"starch":{"min":70}}`)
    expect is_out_of_reach(1, "moisture")

    looser = correct(1, `{"limits":{"moisture":{"max":13}}}`)
    expect looser.json_at("limits")
      == `{"moisture":{"min":8.00,"max":13.00},"starch":{"min":70.00,"max":100.00},`
        + `"fiber":{"min":0.00,"max":100.00}}`
    expect lots_in(admin().get("/orders/1/match")) == [(1, 10)]

    _ = correct(1, `{"limits":{"fiber":{"max":1.5}}}`)
    expect is_out_of_reach(1, "fiber")
    expect correct(1, `{"limits":{"fiber":{"max":100}}}`).body == looser.body
    expect lots_in(admin().get("/orders/1/match")) == [(1, 10)]
  })
}

fn is_refused_for(reply: Reply, field: Str) -> Bool {
  reply.status() == 400 and reply.text_at("field") == field
}

test "a correction makes at most 100 batches, counting the values that it kept" {
  with_server(() => {
    _ = place(admin(), 200, moisture_to_12, batch_bags: "2")
    expect is_refused_for(correct(1, `{"bags":201}`), "batch_bags")
    expect is_refused_for(correct(1, `{"batch_bags":1}`), "batch_bags")
    expect correct(1, `{"bags":201,"batch_bags":3}`).status() == 200
  })
}

test "a correction with anything wrong in it saves nothing" {
  with_server(() => {
    entered =
      admin().post("/orders", `{"buyer":"Kano Mils","bags":10,"limits":{"moisture":{"max":12}}}`)
    expect is_refused_for(correct(1, `{"buyer":"Kano Mills","bags":0}`), "bags")
    backward = correct(1, `{"buyer":"Kano Mills","limits":{"moisture":{"min":12.01}}}`)
    expect is_refused_for(backward, "limits.moisture")
    for body in [
      `{"bags":null}`,
      `{"buyer":null}`,
      `{"limits":null}`,
      `{"limits":{"moisture":null}}`,
      `{"limits":{"moisture":{"max":null}}}`,
      `{"limits":{"moisture":{"max":12.345}}}`,
      `{"limits":{"moisture":{"max":12.0000000000000000001}}}`,
      `{"limits":{"moisture":{"maximum":null}}}`,
      `{"limits":{"fibre":{}}}`,
      `{"limits":[]}`,
      `{"status":"filled"}`,
      `{"status":null}`,
      `{"id":1}`,
      `{"created_at":"2027-01-01T00:00:00Z"}`,
      `{"bags":5,"bags":6}`,
      `[]`,
      `null`,
      "",
    ] {
      expect correct(1, body).status() == 400
    }

    for body in [`{}`, `{"limits":{}}`, `{"limits":{"moisture":{}}}`] {
      same = correct(1, body)
      expect same.status() == 200 and same.body == entered.body
    }
  })
}

test "of several bad values in a correction, the one that comes first in an order is named" {
  with_server(() => {
    _ = place(admin(), 10, moisture_to_12, batch_bags: each("null", "5"))
    refused = correct(1, `{"limits":{"moisture":{"min":-1}},"batch_bags":0}`)
    expect is_refused_for(refused, "batch_bags")
  })
}

test "sales or a manager may correct an order, if there is one" {
  with_server(() => {
    (sales, body) = (hire("sales"), `{"buyer":"Kano Mills"}`)
    _ = place(sales, 10)
    callers = [anonymous(), hire("lab"), sales, hire("manager")]
    expect callers.map(caller => caller.patch("/orders/1", body).status()) == [401, 403, 200, 200]
    expect sales.patch("/orders/2", body).status() == 404
  })
}

test "a filled or canceled order can't be corrected" {
  with_server(() => {
    _ = (stock_lot(add_member("Adaeze"), 20, "12"), place(admin(), 10), place(admin(), 10))
    _ = (fill(admin(), 1), admin().post("/orders/2/cancel", ""))
    before = all_rows()
    for (order, code) in [(1, "filled"), (2, "canceled")] {
      for body in [`{"buyer":"Kano Mills"}`, `{"bags":5}`, `{"bags":0}`, `{}`] {
        refused = correct(order, body)
        expect refused.status() == 409 and refused.text_at("code") == code
      }
    }

    expect all_rows() == before
  })
}

// What may be sent for each value of an order. The last two of each can't be entered.
const choices: List<(Text, List<Text>)> = [
  ("buyer", [`"Kano Mills"`, `"Ọ̀yọ́ \"Feeds\""`, `" Eko "`, `" "`, `7`]),
  ("bags", ["1", "100", "101", "200", "201", "10000", "0", "2.5"]),
  ("batch_bags", ["null", "1", "2", "100", "10000", "10001", `"2"`]),
  ("moisture.min", ["0", "8", "12", "12.01", "-0.01", "null"]),
  ("moisture.max", ["100", "12", "13.5", "0", "12.345", "100.01"]),
  ("starch.min", ["0", "70", "80.01", "100", "101", `"70"`]),
  ("starch.max", ["100", "80", "90.25", "null", "1e400"]),
  ("fiber.min", ["0", "0.01", "1.5", "0.001", "[]"]),
  ("fiber.max", ["100", "1.49", "1.5", "4", "-1", "true"]),
]

fn members_under(prefix: Str, values: Map<Text, Text>) -> List<Text> {
  choices.filter_map(((path, _)) => {
    name = try path.strip_prefix(prefix)
    if name.has('.') { return none }
    "\"{name}\":{try values.get(path)}"
  })
}

// A body with just these values.
fn body_with(values: Map<Text, Text>) -> Text {
  limits = ["moisture", "starch", "fiber"].filter_map(name => {
    ends = members_under("{name}.", values)
    if ends.is_empty() { return none }
    "\"{name}\":\{{ends.join(",")}}"
  })

  members = members_under("", values) + ["\"limits\":\{{limits.join(",")}}"]
  "\{{members.join(",")}}"
}

test "each of a run of corrections is answered as typing the whole order again would be" {
  set_time_limit(120s)
  with_server(() => {
    var rng = random.new(each(1, 2, 3)), saved = 0
    var kept = Map<Text, Text>()
    for (path, values) in choices { kept[path] = values[0] }
    other = admin().post("/orders", body_with(kept))
    var shown = admin().post("/orders", body_with(kept))
    for _ in 0..150 {
      var sent = Map<Text, Text>(), whole = copy kept
      for (path, values) in choices {
        if rng.below(4) > 0 { continue }
        value = values[rng.below(values.size)]
        sent[path] = value
        whole[path] = value
      }

      (corrected, retyped) =
        (correct(2, body_with(sent)), admin().post("/orders", body_with(whole)))
      if retyped.status() == 201 {
        expect corrected.status() == 200 and terms_in(corrected) == terms_in(retyped)
        (kept, shown) = (whole, corrected)
        saved += 1
      } else {
        expect retyped.status() == 400 and corrected.status() == 400
        expect corrected.text_at("field") == retyped.text_at("field")
      }

      expect admin().get("/orders/2").body == shown.body
    }

    expect 30 < saved < 120
    expect admin().get("/orders/1").body == other.body
  })
}

// ## What the database refuses, even if the server's own checks were skipped

// Whether filling order 1 with one batch, of these bags from lots 1, 2 and so on, breaks that rule.
fn fill_breaks(rule: Str, bags: [Int], moisture_error: Int = 0) -> Bool {
  draws = List.filled_by(bags.size, at => (1, at + 1, bags[at])).filter(draw => draw.2 > 0)
  breaks(rule, fill_in_sql(draws, moisture_error))
}

test "the database refuses a blend that breaks any rule" {
  with_server(() => {
    ada = add_member("Adaeze")
    for moisture in ["13", "13", "13", "13", "13.01", "13"] { _ = stock_lot(ada, 9, moisture) }
    _ = (record_check(admin(), 6, "failed"), deliver(admin(), ada, 9), measure(admin(), 7, "13"))
    _ = place(admin(), 10)

    expect fill_breaks("never_overdrawn", [10])
    expect fill_breaks("order_adds_up", [9]) and fill_breaks("order_adds_up", [9, 2])
    expect fill_breaks("batch_has_at_most_three_lots", [7, 1, 1, 1])
    expect fill_breaks("batch_meets_limits", [9, 0, 0, 0, 1])
    expect fill_breaks("draw_has_lots_results", [9, 0, 0, 0, 1], moisture_error: -1)
    expect fill_breaks("drawn_lot_is_safe", [9, 0, 0, 0, 0, 1])
    expect fill_breaks("drawn_lot_is_safe", [9, 0, 0, 0, 0, 0, 1])

    expect fill(admin(), 1).status() == 200
    expect breaks("lot_adds_up", "update lot set bags_drawn = 0")
    expect breaks("draw_is_final", "update draw set moisture = 12")
    expect breaks("draw_is_kept", "delete from draw")
  })
}

// Whether filling order 1 by hand breaks that rule. Each draw is a batch, a lot and its bags.
fn batches_break(rule: Str, draws: [(Int, Int, Int)]) -> Bool { breaks(rule, fill_in_sql(draws)) }

test "the database holds each batch to the rules, and all of them together to the stock" {
  stored: [Sql] = [
    """
      insert into sales_order (buyer, bags, batch_bags,
        moisture_min, moisture_max, starch_min, starch_max, fiber_min, fiber_max)
      values ('Ibadan Bakery', 10, 6, 0, 13, 0, 100, 0, 100)
      """,
  ]
  test_db.run(main, database.Migrations.steps, inserts: stored, () => {
    ada = add_member("Adaeze")
    for moisture in ["12", "13", "13", "13", "13.01"] { _ = stock_lot(ada, 9, moisture) }

    expect batches_break("never_overdrawn", [(1, 1, 6), (2, 1, 4)])
    expect batches_break("order_adds_up", [(1, 1, 6)])
    expect batches_break("batch_adds_up", [(1, 1, 6), (1, 2, 4)])
    expect batches_break("batch_adds_up", [(1, 1, 4), (2, 2, 6)])
    expect batches_break("batch_adds_up", [(1, 1, 6), (3, 2, 4)])
    expect batches_break("batch_counts_from_1", [(0, 1, 6), (2, 2, 4)])
    expect batches_break("batch_meets_limits", [(1, 1, 6), (2, 2, 3), (2, 5, 1)])
    expect batches_break("batch_has_at_most_three_lots", [
      (1, 1, 6),
      (2, 1, 1),
      (2, 2, 1),
      (2, 3, 1),
      (2, 4, 1),
    ])
  })
}

test "the database doesn't let a member's credit pass to another" {
  with_server(() => {
    _ = (stock_lot(add_member("Adaeze"), 10, "12"), place(admin(), 10), fill(admin(), 1))
    expect breaks("lot_keeps_its_member", "update lot set member_id = {add_member("Bola")}")
    expect admin().get("/orders/1/sheet").text_at("contributions.0.member.name") == "Adaeze"
  })
}

test "the database tests each end of each range" {
  with_server(() => {
    _ = stock_lot(add_member("Adaeze"), 10, "12")
    limits = each(
      `{"moisture":{"min":12.01}}`,
      `{"starch":{"min":75.01}}`,
      `{"starch":{"max":74.99}}`,
      `{"fiber":{"min":2.01}}`,
      `{"fiber":{"max":1.99}}`,
    )
    _ = place(admin(), 10, limits)
    expect fill_breaks("batch_meets_limits", [10])
  })
}

// ## Races, faults and roles

type Upset = failed_check | remeasured | written_off

// Returns whether the lab's reply shows that the lot's 10 bags had already been drawn.
fn upset(lot: Int, how: Upset) -> Bool {
  match how {
    :failed_check => record_check(admin(), lot, "failed").int_at("bags_left") == 0
    :remeasured => measure(admin(), lot, "99").int_at("bags_left") == 0
    :written_off => admin().patch("/lots/{lot}", `{"bags":0}`).status() == 409
  }
}

test "a lot that's ruled out in the middle of a fill isn't drawn afterward" {
  set_time_limit(120s)
  with_server(() => {
    (how, ada) = (each(Upset.all), add_member("Adaeze"))
    var outcomes = Set<Bool>()
    for delay in 0..60 by 2 {
      (lot, order) = (stock_lot(ada, 10, "12"), place(admin(), 10).int_at("id"))
      (filled, was_drawn_first) = race(delay, () => fill(admin(), order), () => upset(lot, how))
      expect (filled.status() == 200) == was_drawn_first
      outcomes.add(was_drawn_first)
    }

    expect outcomes.size == 2  // The delays reach from before the draw to after it.
  })
}

test "a lot that turns out better or fresher in the middle of a fill is saved" {
  set_time_limit(120s)
  with_server(() => {
    (is_redated, ada) = (each(false, true), add_member("Adaeze"))
    next_best = stock_lot(ada, 1_000, "12", age: 27)
    var outcomes = Set<Bool>()
    for delay in 0..60 by 2 {
      (lot, order) = (stock_lot(ada, 10, "12", age: 28), place(admin(), 10).int_at("id"))
      (sheet, corrected) = race(
        delay,
        () => fill(admin(), order),
        () => {
          if not is_redated { return measure(admin(), lot, "9") }
          admin().patch("/lots/{lot}", `{"delivered_on":"2027-03-01"}`)
        },
      )

      was_drawn_first = corrected.int_at("bags_left") == 0
      expect sheet.int_at("lots.0.lot_id") == if was_drawn_first { lot } else { next_best }
      outcomes.add(was_drawn_first)
    }

    expect outcomes.size == 2
  })
}

test "old flour that a recount finds in the middle of a fill goes before fresh flour" {
  set_time_limit(120s)
  with_server(() => {
    ada = add_member("Adaeze")
    _ = stock_lot(ada, 1_000, "12")
    for delay in 0..60 by 2 {
      (lot, order) = (stock_lot(ada, 4, "12", age: 28), place(admin(), 10).int_at("id"))
      (_, recounted) =
        race(delay, () => fill(admin(), order), () => admin().patch("/lots/{lot}", `{"bags":10}`))

      was_drawn_first = recounted.int_at("bags_left") == 6
      expect bags_left(lot) == if was_drawn_first { 6 } else { 0 }
      _ = record_check(admin(), lot, "failed")
    }
  })
}

// The bags that the lab was told are left, or none if its change was refused.
fn bags_told(changed: Reply) -> Int? {
  if changed.status() == 409 { none } else { changed.int_at("bags_left") }
}

// Each round has new lots, so its sheet is compared without their ids.
fn without_id(sheet: Str, lot: Int) -> Text { sheet.replace("\"lot_id\":{lot},", "") }

test "a fill and any change to a lot that it chose end as if one came wholly before the other" {
  set_time_limit(5m)
  with_server(() => {
    (method, route, body) = each(
      ("PATCH", "", `{"bags":0}`),
      ("PATCH", "", `{"bags":3}`),
      ("PATCH", "", `{"bags":5}`),
      ("PATCH", "", `{"delivered_on":"2027-01-01"}`),
      ("PATCH", "", `{"delivered_on":"2027-03-01"}`),
      ("PUT", "/results", `{"moisture":14,"starch":75,"fiber":2}`),
      ("PUT", "/results", `{"moisture":12,"starch":80,"fiber":2}`),
      ("PUT", "/results", `{"moisture":12,"starch":75,"fiber":1}`),
      ("POST", "/safety-checks", `{"name":"mold","verdict":"passed"}`),
      ("POST", "/safety-checks", `{"name":"mold","verdict":"failed"}`),
    )
    ada = add_member("Adaeze")
    _ = stock_lot(ada, 1_000, "12", age: 27)

    _ = expect_one_at_a_time(delay => {
      (lot, order) = (stock_lot(ada, 4, "12", age: 28), place(admin(), 10).int_at("id"))
      (sheet, changed) = race(
        delay,
        () => fill(admin(), order),
        () => admin().call(method, "/lots/{lot}{route}", body),
      )

      // A failed check keeps the lot out of the next round.
      left = record_check(admin(), lot, "failed").int_at("bags_left")
      (without_id(sheet.body, lot), bags_told(changed), left)
    })
  })
}

test "a fill and any change to a lot in its later batches end as if one came before the other" {
  set_time_limit(5m)
  with_server(() => {
    (method, route, body) = each(
      ("PATCH", "", `{"bags":4}`),  // That's enough for either batch, but not for both.
      ("PATCH", "", `{"bags":7}`),
      ("PATCH", "", `{"delivered_on":"2027-03-01"}`),
      ("PUT", "/results", `{"moisture":12,"starch":80,"fiber":2}`),
      ("POST", "/safety-checks", `{"name":"mold","verdict":"failed"}`),
    )
    ada = add_member("Adaeze")
    _ = stock_lot(ada, 1_000, "12", age: 10)

    (change_first, fill_first) = expect_one_at_a_time(delay => {
      (first, lot) = (stock_lot(ada, 4, "12", age: 30), stock_lot(ada, 6, "12", age: 20))
      order = place(admin(), 12, moisture_to_12, batch_bags: "4").int_at("id")
      (sheet, changed) = race(
        delay,
        () => fill(admin(), order),
        () => admin().call(method, "/lots/{lot}{route}", body),
      )

      expect sheet.status() == 200
      left = record_check(admin(), lot, "failed").int_at("bags_left")
      (without_id(without_id(sheet.body, first), lot), bags_told(changed), left)
    })

    expect change_first != fill_first
  })
}

test "of a fill and a cancel of one order, just one succeeds" {
  set_time_limit(120s)
  with_server(() => {
    bags = each(1, 2)  // Each is a batch.
    _ = stock_lot(add_member("Adaeze"), 30 * bags, "12")
    var filled = 0
    for delay in 0..60 by 2 {
      order = place(admin(), bags, batch_bags: if bags == 1 { none } else { "1" }).int_at("id")
      statuses = race(
        delay,
        () => fill(admin(), order).status(),
        () => admin().post("/orders/{order}/cancel", "").status(),
      )

      is_filled = admin().get("/orders/{order}").text_at("status") == "filled"
      expect statuses == if is_filled { (200, 409) } else { (409, 200) }
      if is_filled { filled += 1 }
      expect bags_left(1) == (30 - filled) * bags
    }

    expect 0 < filled < 30  // The delays reach from before the draw to after it.
  })
}

test "a fill and any correction of its order end as if one came wholly before the other" {
  set_time_limit(5m)
  with_server(() => {
    (batch_bags, body) = each(
      ("null", `{"limits":{"moisture":{"max":14}}}`),  // The old blend fits, but isn't the best.
      ("null", `{"limits":{"moisture":{"max":11}}}`),
      ("null", `{"limits":{"fiber":{"max":1}}}`),  // Nothing fits.
      ("null", `{"bags":6}`),
      ("null", `{"batch_bags":4}`),
      ("null", `{"buyer":"Kano Mills"}`),
      ("4", `{"limits":{"moisture":{"max":14}}}`),
      ("4", `{"bags":4}`),
      ("4", `{"bags":12}`),
      ("4", `{"batch_bags":6}`),
      ("4", `{"batch_bags":null}`),
    )

    ada = add_member("Adaeze")
    _ = (stock_lot(ada, 1_000, "10"), stock_lot(ada, 1_000, "14", age: 30))

    (correction_first, fill_first) = expect_one_at_a_time(delay => {
      order = place(admin(), 8, moisture_to_12, batch_bags).int_at("id")
      before = all_bags_left()
      (filled, corrected) = race(delay, () => fill(admin(), order), () => correct(order, body))

      (after, kept) = (all_bags_left(), terms_in(admin().get("/orders/{order}")))
      (corrected.status(), filled.body, kept, before[0] - after[0], before[1] - after[1])
    })

    expect (correction_first.0, fill_first.0) == (200, 409)
  })
}

test "fills that wait for their turn go by their orders as they've been corrected meanwhile" {
  set_time_limit(120s)
  with_server(() => {
    ada = add_member("Adaeze")
    for age in 0..24 { _ = stock_lot(ada, 4, "12", age) }

    // Each order changes from one queue to the other.
    (entered, body) =
      each(("null", `{"bags":6,"batch_bags":3}`), ("2", `{"bags":6,"batch_bags":null}`))
    for _ in 0..12 { _ = place(admin(), 4, moisture_to_12, batch_bags: entered) }
    replies = tasks.map_index(24, at => {
      if at < 12 { return fill(admin(), at + 1) }
      wait(15ms * (at - 12))
      correct(24 - at, body)
    })

    var drawn = 0
    for order in 1..=12 {
      (sheet, status) = (replies[order - 1], replies[24 - order].status())
      expect status is 200 | 409
      expect sheet.int_at("bags") == if status == 200 { 6 } else { 4 }
      has_batches = (entered == "null") == (status == 200)
      expect sheet.int_at("batches.size") == if has_batches { 2 } else { 1 }
      drawn += sheet.int_at("bags")
    }

    expect all_bags_left().sum() == 96 - drawn
    expect 48 < drawn < 72  // Some corrections came before their draws, and some after.
  })
}

test "corrections of different values that are sent at once are all kept" {
  set_time_limit(120s)
  with_server(() => {
    bodies = [
      `{"buyer":"Kano Mills"}`,
      `{"bags":30}`,
      `{"batch_bags":5}`,
      `{"limits":{"moisture":{"min":8}}}`,
      `{"limits":{"moisture":{"max":14}}}`,
      `{}`,
    ][..each(2, 6)]
    callers = [hire("sales"), admin(), hire("sales")]
    in_turn = place(admin(), 10).int_at("id")
    for body in bodies { _ = correct(in_turn, body) }
    expected = admin().get("/orders/{in_turn}")
    expect expected.text_at("buyer") == "Kano Mills" and expected.int_at("bags") == 30

    for delay in 0..10 {
      order = place(admin(), 10).int_at("id")
      statuses = tasks.map_index(bodies.size, at => {
        wait(1ms * delay * at)
        callers[at % 3].patch("/orders/{order}", bodies[at]).status()
      })

      expect statuses.all(status => status == 200)
      expect terms_in(admin().get("/orders/{order}")) == terms_in(expected)
    }
  })
}

test "of two corrections at once that only pass apart, one is saved and the other is refused" {
  set_time_limit(120s)
  with_server(() => {
    (bodies, field) = each(
      ([`{"bags":300}`, `{"batch_bags":2}`], "batch_bags"),
      ([`{"limits":{"starch":{"min":80}}}`, `{"limits":{"starch":{"max":70}}}`], "limits.starch"),
    )
    for delay in 0..20 {
      order = place(admin(), 200, moisture_to_12, batch_bags: "3").int_at("id")
      (first, second) =
        race(delay, () => correct(order, bodies[0]), () => correct(order, bodies[1]))

      replies = [first, second].sorted_by(reply => reply.status())
      expect admin().get("/orders/{order}").body == replies[0].body
      expect is_refused_for(replies[1], field)
    }
  })
}

test "a correction that races a cancel is in the canceled order, or is refused" {
  set_time_limit(120s)
  with_server(() => {
    var outcomes = Set<Int>()
    for delay in -15..15 {
      order = place(admin(), 10).int_at("id")
      (corrected, canceled) = race(
        delay,
        () => correct(order, `{"bags":30}`),
        () => admin().post("/orders/{order}/cancel", ""),
      )

      expect admin().get("/orders/{order}").body == canceled.body
      expect corrected.status() == if canceled.int_at("bags") == 30 { 200 } else { 409 }
      outcomes.add(corrected.status())
    }

    expect outcomes.size == 2
  })
}

fn all_rows() -> List<List<Text?>> {
  test_db.rows("""
    select account::text from account union all select member::text from member
    union all select lot::text from lot union all select safety_check::text from safety_check
    union all select sales_order::text from sales_order union all select draw::text from draw
    order by 1
    """)
}

// This finds each route by itself, including any that are added later.
fn actions_on_orders() -> List<Text> {
  scenarios.served_routes()
    .filter(((method, path)) => method == "POST" and path.starts_with("/orders/:id/"))
    .map(((_, path)) => path)
}

test "every action on an order refuses a body or a query, whatever the order's status" {
  with_server(() => {
    _ = stock_lot(add_member("Adaeze"), 100, "12")
    for _ in 0..3 { _ = place(admin(), 10) }
    _ = (fill(admin(), 2), admin().post("/orders/3/cancel", ""))
    sales = each(hire("sales"), admin().with_header("idempotency-key", "k"))
    (actions, before) = (actions_on_orders(), all_rows())
    expect actions.size >= 2

    for action in actions {
      for order in 1..=3 {
        path = action.replace(":id", "{order}")
        for field in ["bags", "batch_bags", "buyer", "id", "status", "dry_run", "limits"] {
          for value in ["5", "null", `{}`] {
            expect is_refused_for(sales.post(path, "\{\"{field}\":{value}}"), field)
          }

          expect sales.post(path, "{field}=5", :form).status() == 400
          for body in ["", `{}`] { expect sales.post("{path}?{field}=5", body).status() == 400 }
        }

        for body in ["[]", "[\{}]", "null", "5", "true", `""`, " ", `{`, `{}{}`, `{} 5`] {
          expect sales.post(path, body).status() == 400
        }

        for query in ["dry_run", "dry_run=", "=5", "%20", "?"] {
          expect sales.post("{path}?{query}", "").status() == 400
        }
      }
    }

    expect all_rows() == before
  })
}

test "every action on an order takes no body, or an empty object" {
  with_server(() => {
    _ = stock_lot(add_member("Adaeze"), 100, "12")
    for action in actions_on_orders() {
      for (query, body) in [("", ""), ("", `{}`), ("", " \{ }\n"), ("?", "")] {
        path = action.replace(":id", "{place(admin(), 1).int_at("id")}")
        expect admin().post(path + query, body).status() == 200
      }
    }
  })
}

test "once a token's end has been answered, no request that used it changes anything" {
  set_time_limit(5m)
  with_server(() => {
    (role, method, route, body) = each(
      ("manager", "POST", "/accounts", `{"name":"me","role":"manager"}`),
      ("manager", "POST", "/accounts/3/token", ""),
      ("manager", "DELETE", "/accounts/3/token", ""),
      ("manager", "POST", "/members", `{"name":"Bola"}`),
      ("lab", "POST", "/lots", `{"member_id":1,"bags":5}`),
      ("lab", "PATCH", "/lots/:lot", `{"bags":0}`),
      ("lab", "PUT", "/lots/:lot/results", `{"moisture":9,"starch":80,"fiber":1}`),
      ("lab", "POST", "/lots/:lot/safety-checks", `{"name":"cyanide","verdict":"failed"}`),
      ("sales", "POST", "/orders", `{"buyer":"me","bags":1,"limits":{}}`),
      ("sales", "PATCH", "/orders/:order", `{"bags":1}`),
      ("sales", "POST", "/orders/:order/cancel", ""),
      ("sales", "POST", "/orders/:order/fill", ""),
    )
    _ = (hire(role), hire("lab"), add_member("Adaeze"))
    var outcomes = Set<Bool>()
    for delay in -15..60 by 3 {
      (lot, order) = (stock_lot(1, 10, "12"), place(admin(), 10).int_at("id"))
      path = route.replace(":lot", "{lot}").replace(":order", "{order}")
      worker = with_token(role, admin().post("/accounts/2/token", "").text_at("token"))
      _ = admin().post("/accounts/3/token", "")
      ending = if delay % 2 == 0 { "DELETE" } else { "POST" }
      (used, (ended, rows_at_end)) = race(
        delay,
        () => worker.call(method, path, body),
        () => (admin().call(ending, "/accounts/2/token", ""), all_rows()),
      )

      expect ended.status() < 300 and rows_at_end == all_rows()
      expect used.status() < 300 or used.status() == 401
      outcomes.add(used.status() == 401)
    }

    expect outcomes.size == 2  // The delays reach from before the request to after it.
  })
}

test "a match or a refused fill whose token is revoked during its search gets 401" {
  with_server(() => {
    (sales, (method, action)) = (hire("sales"), each(("GET", "match"), ("POST", "fill")))
    _ = (stock_lot(add_member("Adaeze"), 30, "14"), place(sales, 10))
    reply = held_up(
      1,
      () => sales.call(method, "/orders/1/{action}", ""),
      () => { expect admin().delete("/accounts/2/token").status() == 204 },
    )

    expect reply.status() == 401 and admin().get("/orders/1").text_at("status") == "open"
  })
}

test "a match that runs out of time gets 504 after 30 s" {
  with_server(() => {
    _ = (stock_lot(add_member("Adaeze"), 30, "12"), place(admin(), 10))
    expect held_up(29, () => admin().get("/orders/1/match"), () => {}).status() == 200
    late = held_up(31, () => admin().get("/orders/1/match"), () => {})
    expect late.status() == 504 and late.body == `{"error":"the request took too long"}`
  })
}

type Meanwhile = nothing | filled | canceled

test "however a search would have ended, a token that ends during it is told only that" {
  set_time_limit(5m)
  with_server(() => {
    (role, method, action) = each(("lab", "GET", "match"), ("sales", "POST", "fill"))
    (limits, seconds) = each((`{}`, 1), (`{"moisture":{"max":11}}`, 1), (`{}`, 32))
    (worker, ending, meanwhile) = (hire(role), each("DELETE", "POST"), each(Meanwhile.all))
    _ = (stock_lot(add_member("Adaeze"), 30, "12"), place(admin(), 10, limits))
    reply = held_up(
      seconds,
      () => worker.call(method, "/orders/1/{action}", ""),
      () => {
        expect admin().call(ending, "/accounts/2/token", "").status() < 300
        match meanwhile {
          :nothing => {}
          :filled => fill_by_hand()
          :canceled => expect admin().post("/orders/1/cancel", "").status() == 200
        }
      },
    )

    expect reply.status() == 401 and not reply.contains("outcome") and not reply.contains("Adaeze")
    expect bags_left(1) == if meanwhile == :filled { 20 } else { 30 }
  })
}

test "a fill whose token ends just as it draws gets the sheet if it drew, and otherwise 401" {
  set_time_limit(120s)
  with_server(() => {
    _ = (hire("sales"), stock_lot(add_member("Adaeze"), 100, "12"))
    var outcomes = Set<Int>()
    for delay in 0..60 by 2 {
      sales = with_token("sales", admin().post("/accounts/2/token", "").text_at("token"))
      (order, before) = (place(admin(), 1).int_at("id"), bags_left(1))
      (reply, _) = race(delay, () => fill(sales, order), () => admin().delete("/accounts/2/token"))
      expect reply.status() == if bags_left(1) < before { 200 } else { 401 }
      outcomes.add(reply.status())
    }

    expect outcomes.size == 2
  })
}

// Whatever fails, a fill draws all of its bags or none, and one that was acknowledged is kept. When
// it's tried again, it has drawn them exactly once, and credits each member as the match did.
fn fill_survives(
  only: [FaultKind] = FaultKind.all,
  except: [FaultKind] = [],
  in_batches: Bool = false,
) {
  with_server(() => {
    _ = (stock_lot(add_member("Adaeze"), 20, "10"), stock_lot(add_member("Bola"), 20, "15"))
    _ = place(admin(), 10, batch_bags: if in_batches { "5" } else { none })
    shown = admin().get("/orders/1/match").body

    first = simulate(only: only, except: except, () => fill(admin(), 1))
    listed = admin().get("/lots")
    left = (listed.int_at("items.0.bags_left"), listed.int_at("items.1.bags_left"))
    expect left == (20, 20) or left == (16, 14)
    if first.end is :status(code) and code < 500 { expect first.body == shown and left == (16, 14) }

    expect becomes_true(1m, () => fill(admin(), 1).end is :status(200))
    expect (bags_left(1), bags_left(2)) == (16, 14)
    expect admin().get("/orders/1/sheet").body == shown
  })
}

// One simulation only tries so many faults, so these share out the kinds. The last has all the
// rest.
test "a fill survives a lost call to the database" {
  set_time_limit(120s)
  fill_survives(only: [:lost_request])
}

test "a fill survives a lost reply from the database" {
  set_time_limit(120s)
  fill_survives(only: [:lost_reply])
}

test "a fill survives a crash or a power loss" {
  set_time_limit(120s)
  fill_survives(only: [:crash, :power_loss])
}

test "a fill survives any other fault" {
  set_time_limit(120s)
  fill_survives(except: [:lost_request, :lost_reply, :crash, :power_loss])
}

test "a fill in batches survives a lost call to the database" {
  set_time_limit(120s)
  fill_survives(only: [:lost_request], in_batches: true)
}

test "a fill in batches survives a lost reply from the database" {
  set_time_limit(120s)
  fill_survives(only: [:lost_reply], in_batches: true)
}

test "a fill in batches survives a crash or a power loss" {
  set_time_limit(120s)
  fill_survives(only: [:crash, :power_loss], in_batches: true)
}

test "a fill in batches survives a delay or a silent connection" {
  set_time_limit(120s)
  fill_survives(only: [:slow, :silence], in_batches: true)
}

test "a fill in batches survives any other fault" {
  set_time_limit(120s)
  fill_survives(
    except: [:lost_request, :lost_reply, :crash, :power_loss, :slow, :silence],
    in_batches: true,
  )
}

test "whatever fails, a correction is saved whole or not at all, and is kept if it was answered" {
  set_time_limit(120s)
  with_server(() => {
    (entered, _) = (place(admin(), 10).body, place(admin(), 10))
    body = `{"buyer":"Kano Mills","bags":30,"batch_bags":5,"limits":{"fiber":{"max":2}}}`
    whole = terms_in(correct(2, body))

    reply = simulate(() => correct(1, body))
    now = admin().get("/orders/1")
    expect now.body == entered or terms_in(now) == whole
    if reply.end is :status(code) and code < 500 {
      expect reply.body == now.body and terms_in(now) == whole
    }
  })
}

fn set_up_workers(name: Str) -> Customer {
  (lab, sales, member) = (hire("lab"), hire("sales"), add_member(name))
  lot = deliver(lab, member, 40).int_at("id")
  _ = (measure(lab, lot, "12"), record_check(lab, lot, "passed"))
  _ = lab.patch("/lots/{lot}", `{"bags":50}`)
  filled = place(sales, 5).int_at("id")
  _ = (
    sales.get("/orders/{filled}/match"),
    fill(sales, filled),
    sales.get("/orders/{filled}/sheet"),
  )
  _ = sales.post("/orders/{place(sales, 5).int_at("id")}/cancel", "")
  _ = sales.patch("/orders/{place(sales, 5).int_at("id")}", `{"bags":6}`)
  Customer {
    people: [admin(), lab, sales],
    refused: [
      (lab, "POST PUT PATCH DELETE /* except /lots/*"),
      (sales, "POST PUT PATCH DELETE /* except /orders/*"),
      (lab, "GET /accounts"),
      (sales, "GET /accounts"),
    ],
  }
}

// This finds each route by itself, including any that are added later.
test "the lab only changes lots, and sales only changes orders" {
  set_time_limit(5m)
  access_test.run(with_server, set_up_workers, [:shared("/*")])
}
