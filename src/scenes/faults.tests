// Fills and corrections under crashes, lost messages and other simulated faults.
import keys { KeyChecks }
import sim { FaultKind }
import server/scenarios { becomes_true }
import ./helpers/api { add_member, admin, bags_left, correct, fill, place, stock_lot, terms_in }
import /src/main { fake_keys, with_server }

with scenarios
with Keys, KeyChecks = fake_keys()

// Whatever fails, a fill draws all of its bags or none, and one that was acknowledged is kept. When
// it's tried again, it has drawn them exactly once, and credits each member as the match did.
fn fill_survives(
  only: [FaultKind] = FaultKind.all,
  except: [FaultKind] = [],
  in_batches: Bool = false,
) {
  with_server(() => {
    _ = (stock_lot(add_member("Adaeze"), 20, "10"), stock_lot(add_member("Bola"), 20, "15"))
    _ = place(admin(), 10, batch_bags: if in_batches { "5" } else { none })
    shown = admin().get("/orders/1/match").body

    first = simulate(only: only, except: except, () => fill(admin(), 1))
    listed = admin().get("/lots")
    left = (listed.int_at("items.0.bags_left"), listed.int_at("items.1.bags_left"))
    expect left == (20, 20) or left == (16, 14)
    if first.end is :status(code) and code < 500 { expect first.body == shown and left == (16, 14) }

    expect becomes_true(1m, () => fill(admin(), 1).end is :status(200))
    expect (bags_left(1), bags_left(2)) == (16, 14)
    expect admin().get("/orders/1/sheet").body == shown
  })
}

// One simulation only tries so many faults, so these share out the kinds. The last has all the
// rest.
test "a fill survives a lost call to the database" {
  set_time_limit(120s)
  fill_survives(only: [:lost_request])
}

test "a fill survives a lost reply from the database" {
  set_time_limit(120s)
  fill_survives(only: [:lost_reply])
}

test "a fill survives a crash or a power loss" {
  set_time_limit(120s)
  fill_survives(only: [:crash, :power_loss])
}

test "a fill survives any other fault" {
  set_time_limit(120s)
  fill_survives(except: [:lost_request, :lost_reply, :crash, :power_loss])
}

test "a fill in batches survives a lost call to the database" {
  set_time_limit(120s)
  fill_survives(only: [:lost_request], in_batches: true)
}

test "a fill in batches survives a lost reply from the database" {
  set_time_limit(120s)
  fill_survives(only: [:lost_reply], in_batches: true)
}

test "a fill in batches survives a crash or a power loss" {
  set_time_limit(120s)
  fill_survives(only: [:crash, :power_loss], in_batches: true)
}

test "a fill in batches survives a delay or a silent connection" {
  set_time_limit(120s)
  fill_survives(only: [:slow, :silence], in_batches: true)
}

test "a fill in batches survives any other fault" {
  set_time_limit(120s)
  fill_survives(
    except: [:lost_request, :lost_reply, :crash, :power_loss, :slow, :silence],
    in_batches: true,
  )
}

test "whatever fails, a correction is saved whole or not at all, and is kept if it was answered" {
  set_time_limit(120s)
  with_server(() => {
    (entered, _) = (place(admin(), 10).body, place(admin(), 10))
    body = `{"buyer":"Kano Mills","bags":30,"batch_bags":5,"limits":{"fiber":{"max":2}}}`
    whole = terms_in(correct(2, body))

    reply = simulate(() => correct(1, body))
    now = admin().get("/orders/1")
    expect now.body == entered or terms_in(now) == whole
    if reply.end is :status(code) and code < 500 {
      expect reply.body == now.body and terms_in(now) == whole
    }
  })
}
