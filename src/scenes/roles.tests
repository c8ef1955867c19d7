// Who may call each route.
import keys { KeyChecks }
import server/access_test { Customer }
import server/scenarios { anonymous }
import ./helpers/api {
  add_member, admin, deliver, fill, hire, measure, place, record_check, with_token,
}
import /src/main { fake_keys, with_server }

with scenarios
with Keys, KeyChecks = fake_keys()

test "a manager adds a member, and a stranger can't" {
  with_server(() => {
    expect admin().post("/members", `{"name":"Adaeze"}`).text_at("name") == "Adaeze"
    expect admin().get("/members").text_at("items.0.name") == "Adaeze"
    expect admin().post("/members", `{"name":" "}`).status() == 400
    expect anonymous().post("/members", `{"name":"Bola"}`).status() == 401
    expect with_token("guess", "not the admin's token").post("/members", "\{}").status() == 401
  })
}

fn set_up_workers(name: Str) -> Customer {
  (lab, sales, member) = (hire("lab"), hire("sales"), add_member(name))
  lot = deliver(lab, member, 40).int_at("id")
  _ = (measure(lab, lot, "12"), record_check(lab, lot, "passed"))
  _ = lab.patch("/lots/{lot}", `{"bags":50}`)
  filled = place(sales, 5).int_at("id")
  _ = (
    sales.get("/orders/{filled}/match"),
    fill(sales, filled),
    sales.get("/orders/{filled}/sheet"),
  )
  _ = sales.post("/orders/{place(sales, 5).int_at("id")}/cancel", "")
  _ = sales.patch("/orders/{place(sales, 5).int_at("id")}", `{"bags":6}`)
  Customer {
    people: [admin(), lab, sales],
    refused: [
      (lab, "POST PUT PATCH DELETE /* except /lots/*"),
      (sales, "POST PUT PATCH DELETE /* except /orders/*"),
      (lab, "GET /accounts"),
      (sales, "GET /accounts"),
    ],
  }
}

// This finds each route by itself, including any that are added later.
test "the lab only changes lots, and sales only changes orders" {
  set_time_limit(5m)
  access_test.run(with_server, set_up_workers, [:shared("/*")])
}
