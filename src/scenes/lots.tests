// Members' deliveries, and their results and safety checks.
import json
import keys { KeyChecks }
import server/scenarios { wait }
import ./helpers/api { add_member, admin, deliver, hire, is_refused_for, measure, record_check }
import ./helpers/by_hand { breaks }
import /src/main { fake_keys, with_server }

with scenarios
with Keys, KeyChecks = fake_keys()

test "a member's name may have 200 letters, however many bytes they take" {
  with_server(() => {
    for (letters, status) in [(200, 201), (201, 400)] {
      body = json.object().put("name", "\u{1ECC}".repeat(letters)).finish()
      expect admin().post("/members", body).status() == status
    }
  })
}

test "the lab records deliveries, and sales can only read them" {
  with_server(() => {
    (lab, sales) = (hire("lab"), hire("sales"))
    (ada, bola) = (add_member("Adaeze"), add_member("Bola"))
    expect deliver(lab, ada, 40, "2027-02-10").status() == 201
    expect deliver(lab, bola, 25).int_at("bags_left") == 25
    expect deliver(sales, bola, 25).status() == 403
    expect sales.get("/lots/1").text_at("delivered_on") == "2027-02-10"
    expect sales.get("/lots/3").status() == 404
    expect sales.get("/lots").int_at("items.size") == 2
    expect sales.get("/lots?member_id={bola}").int_at("items.0.id") == 2
  })
}

test "a delivery needs a member, whole bags and a day that has come" {
  with_server(() => {
    ada = add_member("Adaeze")
    expect deliver(admin(), 99, 1).text_at("field") == "member_id"
    for bags in [-1, 0, 10_001] { expect deliver(admin(), ada, bags).status() == 400 }
    expect admin().post("/lots", `{"member_id":1,"bags":2.5}`).status() == 400
    expect deliver(admin(), ada, 1, "2000-01-01").status() == 201
    for on in ["2027-03-02", "1999-12-31", "0227-03-01"] {
      expect is_refused_for(deliver(admin(), ada, 1, on), "delivered_on")
    }

    wait(14h + 30m)  // It's now 23:30 in UTC, and tomorrow in Nigeria.
    expect admin().post("/lots", `{"member_id":1,"bags":1}`).text_at("delivered_on") == "2027-03-02"
  })
}

test "a lot can be recounted, or written off" {
  with_server(() => {
    _ = deliver(admin(), add_member("Adaeze"), 40)
    expect admin().patch("/lots/1", `{"delivered_on":"2027-02-01"}`).int_at("bags") == 40
    expect admin().patch("/lots/1", `{"delivered_on":"2028-02-01"}`).status() == 400
    expect admin().get("/lots?in_stock=true").int_at("items.size") == 1
    expect admin().patch("/lots/1", `{"bags":0}`).text_at("delivered_on") == "2027-02-01"
    expect admin().get("/lots?in_stock=true").int_at("items.size") == 0
  })
}

test "a retried delivery isn't counted twice" {
  with_server(() => {
    (lab, ada) = (hire("lab").with_header("idempotency-key", "k"), add_member("Adaeze"))
    _ = simulate(only: [:lost_reply], () => deliver(lab, ada, 40))
    expect deliver(lab, ada, 40).status() == 201
    expect admin().get("/lots").int_at("items.size") == 1
  })
}

test "results are kept exactly, and any that would need rounding are refused" {
  with_server(() => {
    lab = hire("lab")
    lot = deliver(lab, add_member("Adaeze"), 40).int_at("id")
    expect measure(lab, lot, "12.01").json_at("results")
      == `{"moisture":12.01,"starch":75.00,"fiber":2.00}`
    for bad in ["12.004", "-0.01", "100.01", "null"] {
      expect measure(lab, lot, bad).status() == 400
    }

    expect measure(lab, 99, "12").status() == 404
    expect measure(hire("sales"), lot, "9").status() == 403
    expect lab.get("/lots/{lot}").json_at("results.moisture") == "12.01"
  })
}

test "a failed safety check is final" {
  with_server(() => {
    lab = hire("lab")
    expect deliver(lab, add_member("Adaeze"), 40).text_at("safety") == "unchecked"
    expect record_check(hire("sales"), 1, "passed").status() == 403
    expect record_check(lab, 99, "passed").status() == 404
    expect record_check(lab, 1, "passed").text_at("safety") == "passed"
    expect record_check(lab, 1, "failed").text_at("safety") == "failed"
    expect record_check(lab, 1, "passed").text_at("safety") == "failed"
    expect breaks("safety_check_is_final", "update safety_check set verdict = 'passed'")
    expect breaks("safety_check_is_kept", "delete from safety_check")
    expect lab.get("/lots").int_at("items.0.safety_checks.size") == 3
  })
}
