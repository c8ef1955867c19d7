// What the database refuses, even if the server's own checks were skipped.
import keys { KeyChecks }
import sql { Sql }
import server/scenarios
import ./helpers/api { add_member, admin, deliver, fill, measure, place, record_check, stock_lot }
import ./helpers/by_hand { breaks, fill_in_sql }
import /src/main { fake_keys, with_server }

with scenarios
with Keys, KeyChecks = fake_keys()

// Whether filling order 1 with one batch, of these bags from lots 1, 2 and so on, breaks that rule.
fn fill_breaks(rule: Str, bags: [Int], moisture_error: Int = 0) -> Bool {
  draws = List.filled_by(bags.size, at => (1, at + 1, bags[at])).filter(draw => draw.2 > 0)
  breaks(rule, fill_in_sql(draws, moisture_error))
}

test "the database refuses a blend that breaks any rule" {
  with_server(() => {
    ada = add_member("Adaeze")
    for moisture in ["13", "13", "13", "13", "13.01", "13"] { _ = stock_lot(ada, 9, moisture) }
    _ = (record_check(admin(), 6, "failed"), deliver(admin(), ada, 9), measure(admin(), 7, "13"))
    _ = place(admin(), 10)

    expect fill_breaks("never_overdrawn", [10])
    expect fill_breaks("order_adds_up", [9]) and fill_breaks("order_adds_up", [9, 2])
    expect fill_breaks("batch_has_at_most_three_lots", [7, 1, 1, 1])
    expect fill_breaks("batch_meets_limits", [9, 0, 0, 0, 1])
    expect fill_breaks("draw_has_lots_results", [9, 0, 0, 0, 1], moisture_error: -1)
    expect fill_breaks("drawn_lot_is_safe", [9, 0, 0, 0, 0, 1])
    expect fill_breaks("drawn_lot_is_safe", [9, 0, 0, 0, 0, 0, 1])

    expect fill(admin(), 1).status() == 200
    expect breaks("lot_adds_up", "update lot set bags_drawn = 0")
    expect breaks("draw_is_final", "update draw set moisture = 12")
    expect breaks("draw_is_kept", "delete from draw")
  })
}

test "the database tests each end of each range" {
  with_server(() => {
    _ = stock_lot(add_member("Adaeze"), 10, "12")
    limits = each(
      `{"moisture":{"min":12.01}}`,
      `{"starch":{"min":75.01}}`,
      `{"starch":{"max":74.99}}`,
      `{"fiber":{"min":2.01}}`,
      `{"fiber":{"max":1.99}}`,
    )
    _ = place(admin(), 10, limits)
    expect fill_breaks("batch_meets_limits", [10])
  })
}

// Whether filling order 1 by hand breaks that rule. Each draw is a batch, a lot and its bags.
fn batches_break(rule: Str, draws: [(Int, Int, Int)]) -> Bool { breaks(rule, fill_in_sql(draws)) }

test "the database holds each batch to the rules, and all of them together to the stock" {
  stored: [Sql] = [
    """
      insert into sales_order (buyer, bags, batch_bags,
        moisture_min, moisture_max, starch_min, starch_max, fiber_min, fiber_max)
      values ('Ibadan Bakery', 10, 6, 0, 13, 0, 100, 0, 100)
      """,
  ]
  with_server(inserts: stored, () => {
    ada = add_member("Adaeze")
    for moisture in ["12", "13", "13", "13", "13.01"] { _ = stock_lot(ada, 9, moisture) }

    expect batches_break("never_overdrawn", [(1, 1, 6), (2, 1, 4)])
    expect batches_break("order_adds_up", [(1, 1, 6)])
    expect batches_break("batch_adds_up", [(1, 1, 6), (1, 2, 4)])
    expect batches_break("batch_adds_up", [(1, 1, 4), (2, 2, 6)])
    expect batches_break("batch_adds_up", [(1, 1, 6), (3, 2, 4)])
    expect batches_break("batch_counts_from_1", [(0, 1, 6), (2, 2, 4)])
    expect batches_break("batch_meets_limits", [(1, 1, 6), (2, 2, 3), (2, 5, 1)])
    expect batches_break("batch_has_at_most_three_lots", [
      (1, 1, 6),
      (2, 1, 1),
      (2, 2, 1),
      (2, 3, 1),
      (2, 4, 1),
    ])
  })
}

test "the database doesn't let a member's credit pass to another" {
  with_server(() => {
    _ = (stock_lot(add_member("Adaeze"), 10, "12"), place(admin(), 10), fill(admin(), 1))
    expect breaks("lot_keeps_its_member", "update lot set member_id = {add_member("Bola")}")
    expect admin().get("/orders/1/sheet").text_at("contributions.0.member.name") == "Adaeze"
  })
}
