// Handing out tokens and ending them.
import keys { KeyChecks }
import sql { Sql }
import server/scenarios { TestClient }
import ./helpers/api { add_member, admin, bags_left, fill, hire, place, stock_lot, with_token }
import ./helpers/by_hand { all_rows, breaks, fill_by_hand, migrations_before }
import ./helpers/overlap { held_up, race }
import /src/main { fake_keys, with_server }

with scenarios
with Keys, KeyChecks = fake_keys()

test "only a manager hands out tokens, and a token ends when it's replaced or revoked" {
  with_server(() => {
    worker = hire(each("lab", "sales"))
    expect worker.get("/members").status() == 200
    expect worker.post("/accounts", `{"name":"me","role":"manager"}`).status() == 403
    expect worker.post("/accounts/1/token", "").status() == 403
    expect admin().get("/accounts").int_at("items.1.id") == 2

    renewed = with_token("renewed", admin().post("/accounts/2/token", "").text_at("token"))
    expect worker.get("/members").status() == 401 and renewed.get("/members").status() == 200
    expect admin().delete("/accounts/2/token").status() == 204
    expect renewed.get("/members").status() == 401
  })
}

test "a manager isn't told that the admin's token was revoked, since it's a setting" {
  with_server(() => {
    expect hire("manager").delete("/accounts/1/token").status() == 409
    expect admin().get("/accounts").status() == 200
  })
}

test "revoking a manager doesn't end the tokens that they issued" {
  with_server(() => {
    manager = hire("manager")
    id = manager.post("/accounts", `{"name":"Sade","role":"sales"}`).int_at("id")
    sales = with_token("sales", manager.post("/accounts/{id}/token", "").text_at("token"))
    expect admin().delete("/accounts/2/token").status() == 204
    expect manager.get("/orders").status() == 401 and sales.get("/orders").status() == 200
  })
}

test "a token that an earlier release stored for the admin has ended" {
  earlier = migrations_before("add constraint admin_has_no_stored_token")
  stored: [Sql] = [
    """
      update account set token_hash = sha256('the admin''s second token');
      insert into account (name, role, token_hash) values ('lab', 'lab', sha256('the lab''s own token'))
      """,
  ]
  with_server(earlier, inserts: stored, () => {
    expect with_token("second", "the admin's second token").get("/members").status() == 401
    expect with_token("lab", "the lab's own token").get("/members").status() == 200
    expect breaks("admin_has_no_stored_token", "update account set token_hash = 'x' where id = 1")
  })
}

test "on every account, a token works until a revoke or a replacement succeeds, and no longer" {
  with_server(() => {
    var holders: List<TestClient> = [admin(), hire("lab"), hire("sales"), hire("manager")]
    manager = hire("manager")
    for method in each(["POST", "POST", "DELETE"], ["DELETE", "POST", "DELETE"]) {
      for at, edit holder in holders {
        before = holder.get("/members").status()
        reply = manager.call(method, "/accounts/{at + 1}/token", "")
        expect holder.get("/members").status() == if reply.status() < 300 { 401 } else { before }
        if reply.status() != 201 { continue }

        holder = with_token("renewed", reply.text_at("token"))
        expect holder.get("/members").status() == 200
      }
    }
  })
}

// ## A token that ends during a request

test "a manager who's being revoked can't keep their access by renewing their own token" {
  with_server(() => {
    expect hire("manager").get("/accounts").status() == 200
    for delay in 0..20 {
      leaver = with_token("leaver", admin().post("/accounts/2/token", "").text_at("token"))
      (renewal, revoke) = race(
        delay,
        () => leaver.post("/accounts/2/token", ""),
        () => admin().delete("/accounts/2/token"),
      )

      expect revoke.status() == 204
      if renewal.status() == 401 { continue }
      expect with_token("renewed", renewal.text_at("token")).get("/accounts").status() == 401
    }
  })
}

test "once a token's end has been answered, no request that used it changes anything" {
  set_time_limit(5m)
  with_server(() => {
    (role, method, route, body) = each(
      ("manager", "POST", "/accounts", `{"name":"me","role":"manager"}`),
      ("manager", "POST", "/accounts/3/token", ""),
      ("manager", "DELETE", "/accounts/3/token", ""),
      ("manager", "POST", "/members", `{"name":"Bola"}`),
      ("lab", "POST", "/lots", `{"member_id":1,"bags":5}`),
      ("lab", "PATCH", "/lots/:lot", `{"bags":0}`),
      ("lab", "PUT", "/lots/:lot/results", `{"moisture":9,"starch":80,"fiber":1}`),
      ("lab", "POST", "/lots/:lot/safety-checks", `{"name":"cyanide","verdict":"failed"}`),
      ("sales", "POST", "/orders", `{"buyer":"me","bags":1,"limits":{}}`),
      ("sales", "PATCH", "/orders/:order", `{"bags":1}`),
      ("sales", "POST", "/orders/:order/cancel", ""),
      ("sales", "POST", "/orders/:order/fill", ""),
    )
    _ = (hire(role), hire("lab"), add_member("Adaeze"))
    var outcomes = Set<Bool>()
    for delay in -15..60 by 3 {
      (lot, order) = (stock_lot(1, 10, "12"), place(admin(), 10).int_at("id"))
      path = route.replace(":lot", "{lot}").replace(":order", "{order}")
      worker = with_token(role, admin().post("/accounts/2/token", "").text_at("token"))
      _ = admin().post("/accounts/3/token", "")
      ending = if delay % 2 == 0 { "DELETE" } else { "POST" }
      (used, (ended, rows_at_end)) = race(
        delay,
        () => worker.call(method, path, body),
        () => (admin().call(ending, "/accounts/2/token", ""), all_rows()),
      )

      expect ended.status() < 300 and rows_at_end == all_rows()
      expect used.status() < 300 or used.status() == 401
      outcomes.add(used.status() == 401)
    }

    expect outcomes.size == 2  // The delays reach from before the request to after it.
  })
}

test "a match or a refused fill whose token is revoked during its search gets 401" {
  with_server(() => {
    (sales, (method, action)) = (hire("sales"), each(("GET", "match"), ("POST", "fill")))
    _ = (stock_lot(add_member("Adaeze"), 30, "14"), place(sales, 10))
    reply = held_up(
      1,
      () => sales.call(method, "/orders/1/{action}", ""),
      () => { expect admin().delete("/accounts/2/token").status() == 204 },
    )

    expect reply.status() == 401 and admin().get("/orders/1").text_at("status") == "open"
  })
}

type Meanwhile = nothing | filled | canceled

test "however a search would have ended, a token that ends during it is told only that" {
  set_time_limit(5m)
  with_server(() => {
    (role, method, action) = each(("lab", "GET", "match"), ("sales", "POST", "fill"))
    (limits, seconds) = each((`{}`, 1), (`{"moisture":{"max":11}}`, 1), (`{}`, 32))
    (worker, ending, meanwhile) = (hire(role), each("DELETE", "POST"), each(Meanwhile.all))
    _ = (stock_lot(add_member("Adaeze"), 30, "12"), place(admin(), 10, limits))
    reply = held_up(
      seconds,
      () => worker.call(method, "/orders/1/{action}", ""),
      () => {
        expect admin().call(ending, "/accounts/2/token", "").status() < 300
        match meanwhile {
          :nothing => {}
          :filled => fill_by_hand()
          :canceled => expect admin().post("/orders/1/cancel", "").status() == 200
        }
      },
    )

    expect reply.status() == 401 and not reply.contains("outcome") and not reply.contains("Adaeze")
    expect bags_left(1) == if meanwhile == :filled { 20 } else { 30 }
  })
}

test "a fill whose token ends just as it draws gets the sheet if it drew, and otherwise 401" {
  set_time_limit(120s)
  with_server(() => {
    _ = (hire("sales"), stock_lot(add_member("Adaeze"), 100, "12"))
    var outcomes = Set<Int>()
    for delay in 0..60 by 2 {
      sales = with_token("sales", admin().post("/accounts/2/token", "").text_at("token"))
      (order, before) = (place(admin(), 1).int_at("id"), bags_left(1))
      (reply, _) = race(delay, () => fill(sales, order), () => admin().delete("/accounts/2/token"))
      expect reply.status() == if bags_left(1) < before { 200 } else { 401 }
      outcomes.add(reply.status())
    }

    expect outcomes.size == 2
  })
}
