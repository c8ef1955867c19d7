// Fills an order with the blends that a match would show, and shows a filled order's sheet.
import error
import json
import server/db { Tx }
import server/http { SignedIn }
import server/verbs { Verbs }
import ./access { SalesCaller, Worker }
import ./blend { Blend }
import ./matching { is_as_read, plan_batches }
import ./no_input { NoFields }
import ./orders
import ./outcome { Outcome, Refusal, refusal }
import ./stock
import ./turns { Queue, queue_for }

pub fn add_routes(edit router: http.Router<Worker>) {
  router.write("POST /orders/:id/fill", fill)
  router.query("GET /orders/:id/sheet", show_sheet)
}

// Draws every batch or none. An order is only filled once, so a repeat gets the same sheet.
fn fill(
  sales: SalesCaller,
  request: http.Request,
  id: Int,
  body: http.Body,
  fields: http.Later<NoFields>,
) -> http.Response {
  claim before plan_batches(_, wanted, lots) { is_as_read(id, wanted, lots) }
  claim before stock.fill(_, _, order, proposed) {
    last orders.find(id: id) returned current
      and current == order
      and order.status == :open
      and last plan_batches returned :complete(best)
      and best == proposed
  }

  // It's only turned away if the search found nothing for one of its batches, and its order still
  // hadn't been filled after that.
  claim before http.json(status, _) {
    status == 200
      or (last plan_batches returned :stopped(_, _)
        and last is_filled_by_now(id: id) returned false)
  }

  // Unless this request drew, it only answers a caller whose token still worked after the search.
  claim before http.json(_, _) {
    last stock.fill returned true or last access.confirm_token(user: sales.user) returned _
  }

  claim before plan_batches(_, _, _) {
    is_filled_by_now never called and access.confirm_token never called
  }

  no_input.check_request(request, body, fields)
  decision: Decision = attempt_until_decided(sales, request, id) catch e {
    // Whatever went wrong, the caller gets the sheet if there is one. If the order can't be read
    // either, the first failure stands, since that says whether anything was saved.
    is_filled = is_filled_by_now(sales.user, id) catch _ { false }
    if not is_filled { fail access.failure_to_tell(sales.user, e) }
    :already_filled
  }

  // A draw holds the token, and its sheet is sent whatever happens to that afterward.
  if decision is not :drawn { access.confirm_token(sales.user) }
  if decision is :no_match(why) and not is_filled_by_now(sales.user, id) {
    return http.json(422, json.encode(Outcome.no_match(why)))
  }

  drawn = as_cleanup(() => db.snapshot(tx => show_sheet(sales.user, edit tx, id)))
  http.json(200, json.encode(drawn))
}

// Another request may have filled the order, on any copy of the server. This reads it even if the
// request's time has run out.
fn is_filled_by_now(user: SignedIn<Worker>, id: Int) -> Bool {
  as_cleanup(() => orders.is_filled(user, id))
}

type Decision = drawn | already_filled | no_match(Refusal)

type Attempt =
  | decided(Decision)
  | overtaken(Queue)  // Another request has changed the chosen lots or the order.

spec fn Decision.is_as_it_went(self) -> Bool {
  match self {
    :drawn => last stock.fill returned true
    :no_match(_) => last plan_batches returned :stopped(_, _)
    :already_filled => true
  }
}

fn attempt_until_decided(sales: SalesCaller, request: http.Request, id: Int) -> Decision {
  claim if succeeds { result.is_as_it_went() }

  var attempt = attempt_fill(sales, request, id)
  loop {
    invariant if attempt is :decided(decision) { decision.is_as_it_went() }

    match attempt {
      :decided(decision) => return decision
      :overtaken(queue) => attempt = attempt_in_turn(sales, request, id, queue)
    }
  }
}

fn attempt_in_turn(sales: SalesCaller, request: http.Request, id: Int, queue: Queue) -> Attempt {
  claim if succeeds and result is :decided(decision) { decision.is_as_it_went() }

  turns.take_unless_filled(sales.user, id, queue, () => attempt_fill(sales, request, id, queue))
    else :decided(:already_filled)
}

// Reads the order and the stock, searches, and draws what it found. `turn` is the queue whose turn
// it has, if any.
fn attempt_fill(
  sales: SalesCaller,
  request: http.Request,
  id: Int,
  turn: Queue? = none,
) -> Attempt {
  // An order in batches is never searched for in a plain fill's turn.
  claim before plan_batches(_, _, _) {
    last orders.find(id: id) returned current and (current.batch_bags is none or turn != :plain)
  }

  (order, lots) = db.snapshot(tx => {
    (orders.find(sales.user, edit tx, id), stock.on_hand(sales.user, edit tx))
  })

  if order.status == :filled { return :decided(:already_filled) }
  order.require_open()

  // The order may have been corrected while this waited for its turn.
  if turn is some(queue) and queue != queue_for(order) { return :overtaken(queue_for(order)) }

  match plan_batches(request, order.wanted(), lots) {
    :stopped(earlier, why) => :decided(:no_match(refusal(order, earlier, why)))
    :complete(best) => db.transaction(tx => attempt_draw(sales, edit tx, id, best))
  }
}

fn attempt_draw(sales: SalesCaller, edit tx: Tx, id: Int, best: [Blend]) -> Attempt {
  officer = sales.as_officer(edit tx)
  order = orders.find(sales.user, edit tx, id)
  if order.status == :filled { return :decided(:already_filled) }
  if order.status == :open and stock.fill(officer, edit tx, order, best) { return :decided(:drawn) }
  :overtaken(queue_for(order))
}

fn show_sheet(user: SignedIn<Worker>, edit tx: Tx, id: Int) -> Outcome {
  order = orders.find(user, edit tx, id)
  if order.status != :filled {
    fail error.conflict("That order hasn't been filled.", code: "not_filled")
  }

  :blend(stock.sheet_of(user, edit tx, order))
}
