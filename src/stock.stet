// Reads the lots as the search sees them, and draws bags from them.
import sql { Row }
import time { Date }
import server/db { Tx }
import server/http { SignedIn }
import ./access { Lots, SalesOfficer, Worker }
import ./blend { BagsLeft, Blend, Draw, Lot, Member, Verdict }
import ./orders { Order }
import ./quality { Results }
import ./sheet { SavedDraw, Sheet }

data StockRow is Row {
  id: Int,
  member_id: Int,
  member_name: Text,
  delivered_on: Date,
  bags_left: BagsLeft,
  results: Results,
  checks: List<Verdict>,
}

// A lot with no results can't be blended, so it's left out.
fn measured(user: SignedIn<Worker>, edit tx: Tx, lots: sql.Rows<Lots>) -> List<Lot> {
  rows = tx.all<StockRow>("""
    select lot.id, lot.member_id, member.name as member_name, lot.delivered_on,
      lot.bags - lot.bags_drawn as bags_left, lot.moisture, lot.starch, lot.fiber,
      array(select verdict from {access.safety_checks(user)} where lot_id = lot.id) as checks
    from {lots} join {access.members(user)} on member.id = lot.member_id
    where lot.moisture is not null and lot.starch is not null and lot.fiber is not null
    order by lot.id
    """)

  rows.map(found => Lot {
    id: found.id,
    member: Member { id: found.member_id, name: found.member_name },
    delivered_on: found.delivered_on,
    bags_left: found.bags_left,
    results: found.results,
    checks: found.checks,
  })
}

// Unsafe lots are included. It's for blend.stet to refuse them.
pub fn on_hand(user: SignedIn<Worker>, edit tx: Tx) -> List<Lot> {
  measured(user, edit tx, access.lots(user).where("bags_drawn < bags"))
}

// Fills an open order with a blend that was found earlier, if that still meets every rule with its
// lots as they are now, and the lab hasn't corrected what they were chosen by. Returns whether it
// did.
pub fn fill(sales: SalesOfficer, edit tx: Tx, order: Order, proposed: Blend) -> Bool {
  // What's saved is the proposed flour, and was checked against lots read in this transaction.
  claim before save(_, _, filled, checked) {
    filled == order
      and checked.draws.size == proposed.draws.size
      and (every at, draw in checked.draws {
        draw.bags == proposed.draws[at].bags
          and draw.lot.id == proposed.draws[at].lot.id
          and draw.lot.bags_left <= proposed.draws[at].lot.bags_left
          and draw.lot.results == proposed.draws[at].lot.results
          and draw.lot.delivered_on == proposed.draws[at].lot.delivered_on
      })
      and last measured returned current
      and blend.are_from(checked.draws, current)
  }

  claim if succeeds {
    save.calls.size == if result { 1 } else { 0 }
  }

  // It only declines if a chosen lot has changed, so a fill doesn't search again for nothing.
  claim if succeeds and not result and proposed.wanted == order.wanted() {
    last measured returned current and any draw in proposed.draws {
      any lot in current { lot.id == draw.lot.id and lot != draw.lot }
    }
  }

  ids = proposed.draws.map(draw => draw.lot.id)
  current = measured(sales.user, edit tx, access.lots(sales.user).where("id = any({ids})"))
  draws = proposed.draws.map(draw => {
    lot = current.first_where(lot => lot.id == draw.lot.id) else panic("a measured lot stays")
    Draw { lot, bags: draw.bags }
  })

  for at, draw in draws {
    was = proposed.draws[at].lot
    if draw.lot.results != was.results or draw.lot.delivered_on != was.delivered_on { return false }

    // More bags may allow a better blend, but fewer can't.
    if draw.lot.bags_left > was.bags_left { return false }
  }

  save(sales, edit tx, order, Blend.of(order.wanted(), draws) else return false)
  true
}

fn save(sales: SalesOfficer, edit tx: Tx, order: Order, checked: Blend) {
  proved require checked.wanted == order.wanted()

  // Each of the blend's draws is saved once, for this order, and nothing else is.
  claim before save_draw(_, _, filled, saved) {
    filled == order and checked.draws.get(save_draw.calls.size) is some(draw) and saved.is_of(draw)
  }

  claim if succeeds { save_draw.calls.size == checked.draws.size }

  // This comes first, so that a second fill of the order conflicts here and is run again, instead
  // of failing on a duplicate draw.
  tx.must_change("update {access.orders_for(sales)} set status = 'filled' where id = {order.id}")
  for draw in checked.draws {
    saved = SavedDraw { lot_id: draw.lot.id, bags: draw.bags, results: draw.lot.results }
    save_draw(sales, edit tx, order, saved)
  }
}

fn save_draw(sales: SalesOfficer, edit tx: Tx, order: Order, draw: SavedDraw) {
  Results { moisture, starch, fiber } = draw.results
  tx.execute("""
    insert into {access.draws_for(sales)} (order_id, lot_id, bags, moisture, starch, fiber)
    values ({order.id}, {draw.lot_id}, {draw.bags}, {moisture}, {starch}, {fiber})
    """)
  tx.must_change("""
    update {access.lots_to_draw(sales)} set bags_drawn = bags_drawn + {draw.bags}
    where id = {draw.lot_id}
    """)
}

fn saved_draws(user: SignedIn<Worker>, edit tx: Tx, order: Order) -> List<SavedDraw> {
  tx.all<SavedDraw>(
    "select * from {access.draws(user)} where order_id = {order.id} order by lot_id"
  )
}

// The sheet of a filled order.
pub fn sheet_of(user: SignedIn<Worker>, edit tx: Tx, order: Order) -> Sheet {
  claim if succeeds {
    last saved_draws(order: order) returned drawn
      and last measured returned lots
      and result.shows([drawn], lots)
  }

  claim if succeeds { result.whole.value.bags == order.bags }

  drawn = saved_draws(user, edit tx, order)
  if drawn.sum(draw => draw.bags) != order.bags { panic("a filled order's draws add up to it") }
  ids = drawn.map(draw => draw.lot_id)
  sheet.for_saved([drawn], measured(user, edit tx, access.lots(user).where("id = any({ids})")))
}
