// Matches an order with the stock.
//
// A search can take seconds, so it runs outside any transaction, on a snapshot of the stock.
import error
import format { Flat }
import json { Json }
import semaphore
import tasks
import server/db { Tx }
import server/http { SignedIn }
import server/verbs { Verbs }
import ./access { SalesCaller, Worker }
import ./batches { Plan }
import ./blend { Blend, Lot, Wanted }
import ./no_input { NoFields }
import ./obstacle { Obstacle }
import ./orders { Order }
import ./sheet { Sheet }
import ./stock

pub fn add_routes(edit router: http.Router<Worker>) {
  router.read("GET /orders/:id/match", preview)
  router.write("POST /orders/:id/fill", fill)
  router.query("GET /orders/:id/sheet", show_sheet)
}

fn find_match(request: http.Request, wanted: [Wanted], lots: [Lot]) -> Plan {
  claim if succeeds { result.is_right_for(wanted, lots) }

  request.compute(() => batches.plan(wanted, lots))
}

// The last two are only for an order that has `batch_bags`.
data Refusal { why: Flat<Obstacle>, batch: Int? = none, bags_possible: Int? = none }

fn refusal(order: Order, earlier: [Blend], why: Obstacle) -> Refusal {
  claim result.why.value.reason == why.reason and result.why.value.measures == why.measures
  claim if order.batch_bags is none {
    result.batch is none and result.bags_possible is none
  } else {
    result.batch is some(number)
      and number == earlier.size + 1
      and result.bags_possible is some(possible)
      and possible == earlier.sum(found => found.wanted.bags)
  }

  if order.batch_bags is none { return Refusal { why: Flat(why) } }
  (batch, bags) = (earlier.size + 1, earlier.sum(found => found.wanted.bags))
  stop = "Batch {batch} can't be made, with {bags.with_noun("bag", "bags")} possible before it."
  told = Obstacle { ..why, message: "{stop} {why.message}" }
  Refusal { why: Flat(told), batch, bags_possible: bags }
}

type Outcome = blend(Sheet) | no_match(Refusal)
Outcome is Json { tag = :member("outcome") }

// Whether these are the order and the whole stock, as this request last read them.
spec fn is_as_read(id: Int, wanted: [Wanted], lots: [Lot]) -> Bool {
  last orders.find(id: id) returned order
    and order.wanted() == wanted
    and last stock.on_hand returned on_hand
    and on_hand == lots
}

// Nothing is drawn or reserved.
fn preview(user: SignedIn<Worker>, request: http.Request, id: Int) -> Outcome {
  claim before find_match(_, wanted, lots) { is_as_read(id, wanted, lots) }
  claim if succeeds {
    last orders.find(id: id) returned order and last find_match returned found and match found {
      :complete(best) => result is :blend(shown) and shown == sheet.for_blends(best)
      :stopped(earlier, why) => result is :no_match(told) and told == refusal(order, earlier, why)
    }
  }

  // It's only shown to a caller whose token still worked after the search.
  claim if succeeds { last access.confirm_token(user: user) returned _ }
  claim before find_match(_, _, _) { access.confirm_token never called }

  outcome = tasks.cancel_when(
    () => match_now(user, request, id),
    () => watch_token_at_deadline(user, request),
  ) catch e {
    fail failure_to_tell(user, e)
  }

  access.confirm_token(user)
  outcome
}

fn match_now(user: SignedIn<Worker>, request: http.Request, id: Int) -> Outcome {
  (order, lots) = db.snapshot(tx => (orders.find(user, edit tx, id), stock.on_hand(user, edit tx)))
  order.require_open()
  match find_match(request, order.wanted(), lots) {
    :complete(best) => :blend(sheet.for_blends(best))
    :stopped(earlier, why) => :no_match(refusal(order, earlier, why))
  }
}

// A read that runs out of time gets 504 whatever it answers. So this returns just before that if
// the token has ended, and otherwise waits to be canceled.
fn watch_token_at_deadline(user: SignedIn<Worker>, request: http.Request) {
  if tasks.sleep(Duration.from_ms(request.time_limit_ms()) - 500ms) is not :woke { return }
  if access.has_token_ended(user) catch _ { false } { return }
  _ = tasks.sleep(forever)
}

// A caller whose token has ended is told only that. If it can't be read, the first failure stands,
// since that says whether anything was saved.
fn failure_to_tell(user: SignedIn<Worker>, take failure: error.Error) -> error.Error {
  if access.has_token_ended(user) catch _ { false } { access.token_ended() } else { failure }
}

// Fills that come at once tend to choose the same lots. If all those that lost searched again
// together, only one would win each time, so they take turns. A first search never waits, and so
// isn't held up by a slow order.
pub locked port Retries = semaphore.Semaphore

// An order in batches needs a search for each, so those have a queue of their own.
pub locked port BatchRetries = semaphore.Semaphore

type Queue = plain | in_batches

fn queue_for(order: Order) -> Queue {
  if order.batch_bags is none { :plain } else { :in_batches }
}

// Draws every batch or none. An order is only filled once, so a repeat gets the same sheet.
fn fill(
  sales: SalesCaller,
  request: http.Request,
  id: Int,
  body: http.Body,
  fields: http.Later<NoFields>,
) -> http.Response {
  claim before find_match(_, wanted, lots) { is_as_read(id, wanted, lots) }
  claim before stock.fill(_, _, order, proposed) {
    last orders.find(id: id) returned current
      and current == order
      and order.status == :open
      and last find_match returned :complete(best)
      and best == proposed
  }

  // It's only turned away if the search found nothing for one of its batches, and its order still
  // hadn't been filled after that.
  claim before http.json(status, _) {
    status == 200
      or (last find_match returned :stopped(_, _) and last is_filled_by_now(id: id) returned false)
  }

  // Unless this request drew, it only answers a caller whose token still worked after the search.
  claim before http.json(_, _) {
    last stock.fill returned true or last access.confirm_token(user: sales.user) returned _
  }

  claim before find_match(_, _, _) {
    is_filled_by_now never called and access.confirm_token never called
  }

  no_input.check_request(request, body, fields)
  attempt: Attempt = attempt_until_decided(sales, request, id) catch e {
    if not (is_filled_by_now(sales.user, id) catch _ { false }) {
      fail failure_to_tell(sales.user, e)
    }

    :already_filled
  }

  // A draw holds the token, and its sheet is sent whatever happens to that afterward.
  if attempt is not :drawn { access.confirm_token(sales.user) }
  if attempt is :no_match(why) and not is_filled_by_now(sales.user, id) {
    return http.json(422, json.encode(Outcome.no_match(why)))
  }

  drawn = as_cleanup(() => db.snapshot(tx => show_sheet(sales.user, edit tx, id)))
  http.json(200, json.encode(drawn))
}

// Another request may have filled the order, on any copy of the server. This reads it even if the
// request's time has run out.
fn is_filled_by_now(user: SignedIn<Worker>, id: Int) -> Bool {
  as_cleanup(() => orders.is_filled(user, id))
}

type Attempt =
  | drawn
  | already_filled
  | no_match(Refusal)
  | overtaken(Queue)  // Another request has changed the chosen lots or the order.

spec fn Attempt.is_as_it_went(self) -> Bool {
  match self {
    :drawn => last stock.fill returned true
    :no_match(_) => last find_match returned :stopped(_, _)
    :already_filled | :overtaken(_) => true
  }
}

fn attempt_until_decided(sales: SalesCaller, request: http.Request, id: Int) -> Attempt {
  claim if succeeds { result.is_as_it_went() }

  var attempt = attempt_fill(sales, request, id)
  while attempt is :overtaken(queue) {
    invariant attempt.is_as_it_went()

    attempt = attempt_in_turn(sales, request, id, queue) catch tasks.CancelReason(_) {
      fail error.unavailable("other fills took too long")
    }
  }

  attempt
}

// Whether one fill's turn has come.
shared port Turn = TurnState { begin, has_begun }

type TurnState { is_begun: Bool = false }

fn TurnState.begin(edit self) { @is_begun = true }
fn TurnState.has_begun(self) -> Bool { @is_begun }

// If another request fills the order, this stops waiting and fails.
fn attempt_in_turn(sales: SalesCaller, request: http.Request, id: Int, queue: Queue) -> Attempt {
  claim if succeeds { result.is_as_it_went() }

  with Turn = TurnState {} {
    tasks.cancel_when(
      () => in_turn(queue, () => {
        Turn.begin()
        attempt_fill(sales, request, id, queue)
      }),
      () => while tasks.sleep(500ms) is :woke {
        // The server may stop a long search whose request holds a database connection.
        if not Turn.has_begun() and (orders.is_filled(sales.user, id) catch _ { false }) { return }
      },
    )
  }
}

fn in_turn<E>(queue: Queue, attempt: fn() -> Attempt fails E) -> Attempt {
  match queue {
    :plain => semaphore.with_permit(Retries, attempt)
    :in_batches => semaphore.with_permit(BatchRetries, attempt)
  }
}

fn attempt_fill(
  sales: SalesCaller,
  request: http.Request,
  id: Int,
  turn: Queue? = none,
) -> Attempt {
  // An order in batches is never searched for in a plain fill's turn.
  claim before find_match(_, _, _) {
    last orders.find(id: id) returned current and (current.batch_bags is none or turn != :plain)
  }

  (order, lots) = db.snapshot(tx => {
    (orders.find(sales.user, edit tx, id), stock.on_hand(sales.user, edit tx))
  })

  if order.status == :filled { return :already_filled }
  order.require_open()

  // The order may have been corrected while this waited for its turn.
  if turn is some(queue) and queue != queue_for(order) { return :overtaken(queue_for(order)) }

  match find_match(request, order.wanted(), lots) {
    :stopped(earlier, why) => :no_match(refusal(order, earlier, why))
    :complete(best) => {
      (is_drawn, current) = db.transaction(tx => draw_if_open(sales, edit tx, id, best))
      if is_drawn { return :drawn }
      if current.status == :filled { :already_filled } else { :overtaken(queue_for(current)) }
    }
  }
}

// Returns whether it drew, and the order as it found it.
fn draw_if_open(sales: SalesCaller, edit tx: Tx, id: Int, best: [Blend]) -> (Bool, Order) {
  officer = sales.as_officer(edit tx)
  order = orders.find(sales.user, edit tx, id)
  (order.status == :open and stock.fill(officer, edit tx, order, best), order)
}

fn show_sheet(user: SignedIn<Worker>, edit tx: Tx, id: Int) -> Outcome {
  order = orders.find(user, edit tx, id)
  if order.status != :filled {
    fail error.conflict("That order hasn't been filled.", code: "not_filled")
  }

  :blend(stock.sheet_of(user, edit tx, order))
}
