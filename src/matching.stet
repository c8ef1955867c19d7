// Matches an order with the stock, to show what a fill would do now. Nothing is drawn or reserved.
import tasks
import server/db
import server/http { SignedIn }
import server/verbs { Verbs }
import ./access { Worker }
import ./batches { Plan }
import ./blend { Lot, Wanted }
import ./orders
import ./outcome { Outcome, refusal }
import ./sheet
import ./stock

pub fn add_routes(edit router: http.Router<Worker>) {
  router.read("GET /orders/:id/match", show_match)
}

fn show_match(user: SignedIn<Worker>, request: http.Request, id: Int) -> Outcome {
  claim before plan_batches(_, wanted, lots) { is_as_read(id, wanted, lots) }
  claim if succeeds {
    last orders.find(id: id) returned order and last plan_batches returned found and match found {
      :complete(best) => result is :blend(shown) and shown == sheet.for_blends(best)
      :stopped(earlier, why) => result is :no_match(told) and told == refusal(order, earlier, why)
    }
  }

  // It's only shown to a caller whose token still worked after the search.
  claim if succeeds { last access.confirm_token(user: user) returned _ }
  claim before plan_batches(_, _, _) { access.confirm_token never called }

  outcome = tasks.cancel_when(
    () => outcome_for_order(user, request, id),
    () => watch_token_at_deadline(user, request),
  ) catch e {
    fail access.failure_to_tell(user, e)
  }

  access.confirm_token(user)
  outcome
}

fn outcome_for_order(user: SignedIn<Worker>, request: http.Request, id: Int) -> Outcome {
  (order, lots) = db.snapshot(tx => (orders.find(user, edit tx, id), stock.on_hand(user, edit tx)))
  order.require_open()
  match plan_batches(request, order.wanted(), lots) {
    :complete(best) => :blend(sheet.for_blends(best))
    :stopped(earlier, why) => :no_match(refusal(order, earlier, why))
  }
}

// The search for a match or a fill. It can take seconds, so it runs outside any transaction, on a
// snapshot of the stock.
pub fn plan_batches(request: http.Request, wanted: [Wanted], lots: [Lot]) -> Plan {
  claim if succeeds { result.is_right_for(wanted, lots) }

  request.compute(() => batches.plan(wanted, lots))
}

// Whether these are the order and the whole stock, as this request last read them.
pub spec fn is_as_read(id: Int, wanted: [Wanted], lots: [Lot]) -> Bool {
  last orders.find(id: id) returned order
    and order.wanted() == wanted
    and last stock.on_hand returned on_hand
    and on_hand == lots
}

// How long before its deadline a match checks its token, which leaves time to reply.
const last_token_check_lead = 500ms

// A read that runs out of time gets 504 whatever it answers. So this returns just before that if
// the token has ended, and otherwise waits to be canceled.
fn watch_token_at_deadline(user: SignedIn<Worker>, request: http.Request) {
  time_limit = Duration.from_ms(request.time_limit_ms())
  if tasks.sleep(time_limit - last_token_check_lead) is not :woke { return }

  // If the token can't be read, the search goes on. No outcome is shown without another check.
  if access.has_token_ended(user) catch _ { false } { return }
  _ = tasks.sleep(forever)
}
