// Matches an order with the stock.
//
// A search can take seconds, so it runs outside any transaction, on a snapshot of the stock.
import error
import json { Json }
import semaphore
import tasks
import server/db { Tx }
import server/http { SignedIn }
import server/verbs { Verbs }
import ./access { SalesCaller, Worker }
import ./blend { Blend, Lot, Wanted }
import ./obstacle { Obstacle }
import ./orders
import ./ranking
import ./search
import ./sheet { Sheet }
import ./stock

pub fn add_routes(edit router: http.Router<Worker>) {
  router.read("GET /orders/:id/match", preview)
  router.write("POST /orders/:id/fill", fill)
  router.query("GET /orders/:id/sheet", show_sheet)
}

type Found = blend(Blend) | no_match(Obstacle)

// Rules 6 and 7 of NOTES.md.
spec fn Found.is_right_for(self, wanted: Wanted, lots: [Lot]) -> Bool {
  match self {
    :blend(best) => best.wanted == wanted and ranking.is_best(best.draws, wanted, lots)
    :no_match(why) => not blend.can_fill(wanted, lots) and why.is_true_of(wanted, lots)
  }
}

fn find_match(request: http.Request, wanted: Wanted, lots: [Lot]) -> Found {
  claim if succeeds { result.is_right_for(wanted, lots) }

  request.compute(() => {
    best =
      search.best_blend(wanted, lots) else return Found.no_match(obstacle.explain(wanted, lots))
    Found.blend(best)
  })
}

type Outcome = blend(Sheet) | no_match(Obstacle)
Outcome is Json { tag = :member("outcome") }

// Whether these are the order and the whole stock, as this request last read them.
spec fn is_as_read(id: Int, wanted: Wanted, lots: [Lot]) -> Bool {
  last orders.find(id: id) returned order
    and order.wanted() == wanted
    and last stock.on_hand returned on_hand
    and on_hand == lots
}

// Nothing is drawn or reserved.
fn preview(user: SignedIn<Worker>, request: http.Request, id: Int) -> Outcome {
  claim before find_match(_, wanted, lots) { is_as_read(id, wanted, lots) }
  claim if succeeds {
    last find_match returned found and match found {
      :blend(best) => result is :blend(shown) and shown == sheet.for_blends([best])
      :no_match(why) => result is :no_match(told) and told == why
    }
  }

  (order, lots) = db.snapshot(tx => (orders.find(user, edit tx, id), stock.on_hand(user, edit tx)))
  order.require_open()
  match find_match(request, order.wanted(), lots) {
    :blend(best) => :blend(sheet.for_blends([best]))
    :no_match(why) => :no_match(why)
  }
}

// Fills that come at once tend to choose the same lots. If all those that lost searched again
// together, only one would win each time, so they take turns. A first search never waits, and so
// isn't held up by a slow order.
pub locked port Retries = semaphore.Semaphore

// Draws the best blend. An order is only filled once, so a repeat gets the same sheet.
fn fill(sales: SalesCaller, request: http.Request, id: Int) -> http.Response {
  claim before find_match(_, wanted, lots) { is_as_read(id, wanted, lots) }
  claim before stock.fill(_, _, order, proposed) {
    last orders.find(id: id) returned current
      and current == order
      and order.status == :open
      and last find_match returned :blend(best)
      and best == proposed
  }

  // It's only turned away if the search found nothing.
  claim before http.json(status, _) { status == 200 or last find_match returned :no_match(_) }

  var attempt = attempt_fill(sales, request, id)
  while attempt is :overtaken {
    attempt = semaphore.with_permit(
      Retries,
      () => attempt_fill(sales, request, id),
    ) catch tasks.CancelReason(_) {
      fail error.unavailable("other fills took too long")
    }
  }

  if attempt is :no_match(why) { return http.json(422, json.encode(Outcome.no_match(why))) }
  drawn = db.snapshot(tx => show_sheet(sales.user, edit tx, id))
  http.json(200, json.encode(drawn))
}

// It's overtaken if another request has changed the chosen lots or the order.
type Attempt = filled | no_match(Obstacle) | overtaken

fn attempt_fill(sales: SalesCaller, request: http.Request, id: Int) -> Attempt {
  (order, lots) = db.snapshot(tx => {
    (orders.find(sales.user, edit tx, id), stock.on_hand(sales.user, edit tx))
  })

  if order.status == :filled { return :filled }
  order.require_open()
  match find_match(request, order.wanted(), lots) {
    :no_match(why) => :no_match(why)
    :blend(best) => {
      if db.transaction(tx => draw_if_open(sales, edit tx, id, best)) {
        :filled
      } else {
        :overtaken
      }
    }
  }
}

fn draw_if_open(sales: SalesCaller, edit tx: Tx, id: Int, best: Blend) -> Bool {
  officer = sales.as_officer(edit tx)
  order = orders.find(sales.user, edit tx, id)
  order.status == :open and stock.fill(officer, edit tx, order, best)
}

fn show_sheet(user: SignedIn<Worker>, edit tx: Tx, id: Int) -> Outcome {
  order = orders.find(user, edit tx, id)
  if order.status != :filled {
    fail error.conflict("That order hasn't been filled.", code: "not_filled")
  }

  :blend(stock.sheet_of(user, edit tx, order))
}
