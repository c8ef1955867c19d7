// Fills an order with the blends that a match would show, and shows a filled order's sheet.
import error
import json
import semaphore
import tasks
import server/db { Tx }
import server/http { SignedIn }
import server/verbs { Verbs }
import ./access { SalesCaller, Worker }
import ./blend { Blend }
import ./matching { is_as_read, plan_batches }
import ./no_input { NoFields }
import ./orders { Order }
import ./outcome { Outcome, Refusal, refusal }
import ./stock

pub fn add_routes(edit router: http.Router<Worker>) {
  router.write("POST /orders/:id/fill", fill)
  router.query("GET /orders/:id/sheet", show_sheet)
}

// Fills that come at once tend to choose the same lots. If all those that lost searched again
// together, only one would win each time, so they take turns. A first search never waits, and so
// isn't held up by a slow order.
pub locked port Retries = semaphore.Semaphore

// An order in batches needs a search for each, so those have a queue of their own.
pub locked port BatchRetries = semaphore.Semaphore

type Queue = plain | in_batches

fn queue_for(order: Order) -> Queue {
  if order.batch_bags is none { :plain } else { :in_batches }
}

// Draws every batch or none. An order is only filled once, so a repeat gets the same sheet.
fn fill(
  sales: SalesCaller,
  request: http.Request,
  id: Int,
  body: http.Body,
  fields: http.Later<NoFields>,
) -> http.Response {
  claim before plan_batches(_, wanted, lots) { is_as_read(id, wanted, lots) }
  claim before stock.fill(_, _, order, proposed) {
    last orders.find(id: id) returned current
      and current == order
      and order.status == :open
      and last plan_batches returned :complete(best)
      and best == proposed
  }

  // It's only turned away if the search found nothing for one of its batches, and its order still
  // hadn't been filled after that.
  claim before http.json(status, _) {
    status == 200
      or (last plan_batches returned :stopped(_, _)
        and last is_filled_by_now(id: id) returned false)
  }

  // Unless this request drew, it only answers a caller whose token still worked after the search.
  claim before http.json(_, _) {
    last stock.fill returned true or last access.confirm_token(user: sales.user) returned _
  }

  claim before plan_batches(_, _, _) {
    is_filled_by_now never called and access.confirm_token never called
  }

  no_input.check_request(request, body, fields)
  attempt: Attempt = attempt_until_decided(sales, request, id) catch e {
    if not (is_filled_by_now(sales.user, id) catch _ { false }) {
      fail access.failure_to_tell(sales.user, e)
    }

    :already_filled
  }

  // A draw holds the token, and its sheet is sent whatever happens to that afterward.
  if attempt is not :drawn { access.confirm_token(sales.user) }
  if attempt is :no_match(why) and not is_filled_by_now(sales.user, id) {
    return http.json(422, json.encode(Outcome.no_match(why)))
  }

  drawn = as_cleanup(() => db.snapshot(tx => show_sheet(sales.user, edit tx, id)))
  http.json(200, json.encode(drawn))
}

// Another request may have filled the order, on any copy of the server. This reads it even if the
// request's time has run out.
fn is_filled_by_now(user: SignedIn<Worker>, id: Int) -> Bool {
  as_cleanup(() => orders.is_filled(user, id))
}

type Attempt =
  | drawn
  | already_filled
  | no_match(Refusal)
  | overtaken(Queue)  // Another request has changed the chosen lots or the order.

spec fn Attempt.is_as_it_went(self) -> Bool {
  match self {
    :drawn => last stock.fill returned true
    :no_match(_) => last plan_batches returned :stopped(_, _)
    :already_filled | :overtaken(_) => true
  }
}

fn attempt_until_decided(sales: SalesCaller, request: http.Request, id: Int) -> Attempt {
  claim if succeeds { result.is_as_it_went() }

  var attempt = attempt_fill(sales, request, id)
  while attempt is :overtaken(queue) {
    invariant attempt.is_as_it_went()

    attempt = attempt_in_turn(sales, request, id, queue) catch tasks.CancelReason(_) {
      fail error.unavailable("other fills took too long")
    }
  }

  attempt
}

// Whether one fill's turn has come.
shared port Turn = TurnState { begin, has_begun }

type TurnState { is_begun: Bool = false }

fn TurnState.begin(edit self) { @is_begun = true }
fn TurnState.has_begun(self) -> Bool { @is_begun }

// If another request fills the order, this stops waiting and fails.
fn attempt_in_turn(sales: SalesCaller, request: http.Request, id: Int, queue: Queue) -> Attempt {
  claim if succeeds { result.is_as_it_went() }

  with Turn = TurnState {} {
    tasks.cancel_when(
      () => in_turn(queue, () => {
        Turn.begin()
        attempt_fill(sales, request, id, queue)
      }),
      () => while tasks.sleep(500ms) is :woke {
        // The server may stop a long search whose request holds a database connection.
        if not Turn.has_begun() and (orders.is_filled(sales.user, id) catch _ { false }) { return }
      },
    )
  }
}

fn in_turn<E>(queue: Queue, attempt: fn() -> Attempt fails E) -> Attempt {
  match queue {
    :plain => semaphore.with_permit(Retries, attempt)
    :in_batches => semaphore.with_permit(BatchRetries, attempt)
  }
}

fn attempt_fill(
  sales: SalesCaller,
  request: http.Request,
  id: Int,
  turn: Queue? = none,
) -> Attempt {
  // An order in batches is never searched for in a plain fill's turn.
  claim before plan_batches(_, _, _) {
    last orders.find(id: id) returned current and (current.batch_bags is none or turn != :plain)
  }

  (order, lots) = db.snapshot(tx => {
    (orders.find(sales.user, edit tx, id), stock.on_hand(sales.user, edit tx))
  })

  if order.status == :filled { return :already_filled }
  order.require_open()

  // The order may have been corrected while this waited for its turn.
  if turn is some(queue) and queue != queue_for(order) { return :overtaken(queue_for(order)) }

  match plan_batches(request, order.wanted(), lots) {
    :stopped(earlier, why) => :no_match(refusal(order, earlier, why))
    :complete(best) => {
      (is_drawn, current) = db.transaction(tx => draw_if_open(sales, edit tx, id, best))
      if is_drawn { return :drawn }
      if current.status == :filled { :already_filled } else { :overtaken(queue_for(current)) }
    }
  }
}

// Returns whether it drew, and the order as it found it.
fn draw_if_open(sales: SalesCaller, edit tx: Tx, id: Int, best: [Blend]) -> (Bool, Order) {
  officer = sales.as_officer(edit tx)
  order = orders.find(sales.user, edit tx, id)
  (order.status == :open and stock.fill(officer, edit tx, order, best), order)
}

fn show_sheet(user: SignedIn<Worker>, edit tx: Tx, id: Int) -> Outcome {
  order = orders.find(user, edit tx, id)
  if order.status != :filled {
    fail error.conflict("That order hasn't been filled.", code: "not_filled")
  }

  :blend(stock.sheet_of(user, edit tx, order))
}
