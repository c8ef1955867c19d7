// Requests that overlap end as if they came one at a time.
import keys { KeyChecks }
import tasks
import server/scenarios { Reply, wait }
import ./helpers/api {
  add_member, admin, all_bags_left, bags_left, correct, fill, hire, is_refused_for, measure,
  moisture_to_12, place, record_check, stock_lot, terms_in,
}
import ./helpers/overlap { expect_one_at_a_time, race }
import /src/main { fake_keys, with_server }

with scenarios
with Keys, KeyChecks = fake_keys()

// ## A fill and the lab

type Upset = failed_check | remeasured | written_off

// Returns whether the lab's reply shows that the lot's 10 bags had already been drawn.
fn upset(lot: Int, how: Upset) -> Bool {
  match how {
    :failed_check => record_check(admin(), lot, "failed").int_at("bags_left") == 0
    :remeasured => measure(admin(), lot, "99").int_at("bags_left") == 0
    :written_off => admin().patch("/lots/{lot}", `{"bags":0}`).status() == 409
  }
}

test "a lot that's ruled out in the middle of a fill isn't drawn afterward" {
  set_time_limit(120s)
  with_server(() => {
    (how, ada) = (each(Upset.all), add_member("Adaeze"))
    var outcomes = Set<Bool>()
    for delay in 0..60 by 2 {
      (lot, order) = (stock_lot(ada, 10, "12"), place(admin(), 10).int_at("id"))
      (filled, was_drawn_first) = race(delay, () => fill(admin(), order), () => upset(lot, how))
      expect (filled.status() == 200) == was_drawn_first
      outcomes.add(was_drawn_first)
    }

    expect outcomes.size == 2  // The delays reach from before the draw to after it.
  })
}

test "a lot that turns out better or fresher in the middle of a fill is saved" {
  set_time_limit(120s)
  with_server(() => {
    (is_redated, ada) = (each(false, true), add_member("Adaeze"))
    next_best = stock_lot(ada, 1_000, "12", age: 27)
    var outcomes = Set<Bool>()
    for delay in 0..60 by 2 {
      (lot, order) = (stock_lot(ada, 10, "12", age: 28), place(admin(), 10).int_at("id"))
      (sheet, corrected) = race(
        delay,
        () => fill(admin(), order),
        () => {
          if not is_redated { return measure(admin(), lot, "9") }
          admin().patch("/lots/{lot}", `{"delivered_on":"2027-03-01"}`)
        },
      )

      was_drawn_first = corrected.int_at("bags_left") == 0
      expect sheet.int_at("lots.0.lot_id") == if was_drawn_first { lot } else { next_best }
      outcomes.add(was_drawn_first)
    }

    expect outcomes.size == 2
  })
}

test "old flour that a recount finds in the middle of a fill goes before fresh flour" {
  set_time_limit(120s)
  with_server(() => {
    ada = add_member("Adaeze")
    _ = stock_lot(ada, 1_000, "12")
    for delay in 0..60 by 2 {
      (lot, order) = (stock_lot(ada, 4, "12", age: 28), place(admin(), 10).int_at("id"))
      (_, recounted) =
        race(delay, () => fill(admin(), order), () => admin().patch("/lots/{lot}", `{"bags":10}`))

      was_drawn_first = recounted.int_at("bags_left") == 6
      expect bags_left(lot) == if was_drawn_first { 6 } else { 0 }
      _ = record_check(admin(), lot, "failed")
    }
  })
}

// The bags that the lab was told are left, or none if its change was refused.
fn bags_told(changed: Reply) -> Int? {
  if changed.status() == 409 { none } else { changed.int_at("bags_left") }
}

// Each round has new lots, so its sheet is compared without their ids.
fn without_id(sheet: Str, lot: Int) -> Text { sheet.replace("\"lot_id\":{lot},", "") }

test "a fill and any change to a lot that it chose end as if one came wholly before the other" {
  set_time_limit(5m)
  with_server(() => {
    (method, route, body) = each(
      ("PATCH", "", `{"bags":0}`),
      ("PATCH", "", `{"bags":3}`),
      ("PATCH", "", `{"bags":5}`),
      ("PATCH", "", `{"delivered_on":"2027-01-01"}`),
      ("PATCH", "", `{"delivered_on":"2027-03-01"}`),
      ("PUT", "/results", `{"moisture":14,"starch":75,"fiber":2}`),
      ("PUT", "/results", `{"moisture":12,"starch":80,"fiber":2}`),
      ("PUT", "/results", `{"moisture":12,"starch":75,"fiber":1}`),
      ("POST", "/safety-checks", `{"name":"mold","verdict":"passed"}`),
      ("POST", "/safety-checks", `{"name":"mold","verdict":"failed"}`),
    )
    ada = add_member("Adaeze")
    _ = stock_lot(ada, 1_000, "12", age: 27)

    _ = expect_one_at_a_time(delay => {
      (lot, order) = (stock_lot(ada, 4, "12", age: 28), place(admin(), 10).int_at("id"))
      (sheet, changed) = race(
        delay,
        () => fill(admin(), order),
        () => admin().call(method, "/lots/{lot}{route}", body),
      )

      // A failed check keeps the lot out of the next round.
      left = record_check(admin(), lot, "failed").int_at("bags_left")
      (without_id(sheet.body, lot), bags_told(changed), left)
    })
  })
}

test "a fill and any change to a lot in its later batches end as if one came before the other" {
  set_time_limit(5m)
  with_server(() => {
    (method, route, body) = each(
      ("PATCH", "", `{"bags":4}`),  // That's enough for either batch, but not for both.
      ("PATCH", "", `{"bags":7}`),
      ("PATCH", "", `{"delivered_on":"2027-03-01"}`),
      ("PUT", "/results", `{"moisture":12,"starch":80,"fiber":2}`),
      ("POST", "/safety-checks", `{"name":"mold","verdict":"failed"}`),
    )
    ada = add_member("Adaeze")
    _ = stock_lot(ada, 1_000, "12", age: 10)

    (change_first, fill_first) = expect_one_at_a_time(delay => {
      (first, lot) = (stock_lot(ada, 4, "12", age: 30), stock_lot(ada, 6, "12", age: 20))
      order = place(admin(), 12, moisture_to_12, batch_bags: "4").int_at("id")
      (sheet, changed) = race(
        delay,
        () => fill(admin(), order),
        () => admin().call(method, "/lots/{lot}{route}", body),
      )

      expect sheet.status() == 200
      left = record_check(admin(), lot, "failed").int_at("bags_left")
      (without_id(without_id(sheet.body, first), lot), bags_told(changed), left)
    })

    expect change_first != fill_first
  })
}

// ## A fill and sales

test "of a fill and a cancel of one order, just one succeeds" {
  set_time_limit(120s)
  with_server(() => {
    bags = each(1, 2)  // Each is a batch.
    _ = stock_lot(add_member("Adaeze"), 30 * bags, "12")
    var filled = 0
    for delay in 0..60 by 2 {
      order = place(admin(), bags, batch_bags: if bags == 1 { none } else { "1" }).int_at("id")
      statuses = race(
        delay,
        () => fill(admin(), order).status(),
        () => admin().post("/orders/{order}/cancel", "").status(),
      )

      is_filled = admin().get("/orders/{order}").text_at("status") == "filled"
      expect statuses == if is_filled { (200, 409) } else { (409, 200) }
      if is_filled { filled += 1 }
      expect bags_left(1) == (30 - filled) * bags
    }

    expect 0 < filled < 30  // The delays reach from before the draw to after it.
  })
}

test "a fill and any correction of its order end as if one came wholly before the other" {
  set_time_limit(5m)
  with_server(() => {
    (batch_bags, body) = each(
      ("null", `{"limits":{"moisture":{"max":14}}}`),  // The old blend fits, but isn't the best.
      ("null", `{"limits":{"moisture":{"max":11}}}`),
      ("null", `{"limits":{"fiber":{"max":1}}}`),  // Nothing fits.
      ("null", `{"bags":6}`),
      ("null", `{"batch_bags":4}`),
      ("null", `{"buyer":"Kano Mills"}`),
      ("4", `{"limits":{"moisture":{"max":14}}}`),
      ("4", `{"bags":4}`),
      ("4", `{"bags":12}`),
      ("4", `{"batch_bags":6}`),
      ("4", `{"batch_bags":null}`),
    )

    ada = add_member("Adaeze")
    _ = (stock_lot(ada, 1_000, "10"), stock_lot(ada, 1_000, "14", age: 30))

    (correction_first, fill_first) = expect_one_at_a_time(delay => {
      order = place(admin(), 8, moisture_to_12, batch_bags).int_at("id")
      before = all_bags_left()
      (filled, corrected) = race(delay, () => fill(admin(), order), () => correct(order, body))

      (after, kept) = (all_bags_left(), terms_in(admin().get("/orders/{order}")))
      (corrected.status(), filled.body, kept, before[0] - after[0], before[1] - after[1])
    })

    expect (correction_first.0, fill_first.0) == (200, 409)
  })
}

// ## Corrections

test "corrections of different values that are sent at once are all kept" {
  set_time_limit(120s)
  with_server(() => {
    bodies = [
      `{"buyer":"Kano Mills"}`,
      `{"bags":30}`,
      `{"batch_bags":5}`,
      `{"limits":{"moisture":{"min":8}}}`,
      `{"limits":{"moisture":{"max":14}}}`,
      `{}`,
    ][..each(2, 6)]
    callers = [hire("sales"), admin(), hire("sales")]
    in_turn = place(admin(), 10).int_at("id")
    for body in bodies { _ = correct(in_turn, body) }
    expected = admin().get("/orders/{in_turn}")
    expect expected.text_at("buyer") == "Kano Mills" and expected.int_at("bags") == 30

    for delay in 0..10 {
      order = place(admin(), 10).int_at("id")
      statuses = tasks.map_index(bodies.size, at => {
        wait(1ms * delay * at)
        callers[at % 3].patch("/orders/{order}", bodies[at]).status()
      })

      expect statuses.all(status => status == 200)
      expect terms_in(admin().get("/orders/{order}")) == terms_in(expected)
    }
  })
}

test "of two corrections at once that only pass apart, one is saved and the other is refused" {
  set_time_limit(120s)
  with_server(() => {
    (bodies, field) = each(
      ([`{"bags":300}`, `{"batch_bags":2}`], "batch_bags"),
      ([`{"limits":{"starch":{"min":80}}}`, `{"limits":{"starch":{"max":70}}}`], "limits.starch"),
    )
    for delay in 0..20 {
      order = place(admin(), 200, moisture_to_12, batch_bags: "3").int_at("id")
      (first, second) =
        race(delay, () => correct(order, bodies[0]), () => correct(order, bodies[1]))

      replies = [first, second].sorted_by(reply => reply.status())
      expect admin().get("/orders/{order}").body == replies[0].body
      expect is_refused_for(replies[1], field)
    }
  })
}

test "a correction that races a cancel is in the canceled order, or is refused" {
  set_time_limit(120s)
  with_server(() => {
    var outcomes = Set<Int>()
    for delay in -15..15 {
      order = place(admin(), 10).int_at("id")
      (corrected, canceled) = race(
        delay,
        () => correct(order, `{"bags":30}`),
        () => admin().post("/orders/{order}/cancel", ""),
      )

      expect admin().get("/orders/{order}").body == canceled.body
      expect corrected.status() == if canceled.int_at("bags") == 30 { 200 } else { 409 }
      outcomes.add(corrected.status())
    }

    expect outcomes.size == 2
  })
}
