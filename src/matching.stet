// Matches an order with the stock.
//
// A search can take seconds, so it runs outside any transaction, on a snapshot of the stock.
import json { Json }
import server/db
import server/http { SignedIn }
import server/verbs { Verbs }
import ./blend { Blend, Lot, Wanted }
import ./obstacle { Obstacle }
import ./orders
import ./search
import ./sheet { Sheet }
import ./stock

pub fn add_routes(edit router: http.Router<Text>) { router.read("GET /orders/:id/match", preview) }

type Found = blend(Blend) | no_match(Obstacle)

fn find_match(request: http.Request, wanted: Wanted, lots: [Lot]) -> Found {
  request.compute(() => {
    best =
      search.best_blend(wanted, lots) else return Found.no_match(obstacle.explain(wanted, lots))
    Found.blend(best)
  })
}

type Outcome = blend(Sheet) | no_match(Obstacle)
Outcome is Json { tag = :member("outcome") }

// Nothing is drawn or reserved.
fn preview(user: SignedIn<Text>, request: http.Request, id: Int) -> Outcome {
  (order, lots) = db.snapshot(tx => (orders.find(user, edit tx, id), stock.on_hand(user, edit tx)))
  order.require_open()
  match find_match(request, order.wanted(), lots) {
    :blend(best) => :blend(sheet.for_blend(best))
    :no_match(why) => :no_match(why)
  }
}
