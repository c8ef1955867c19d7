// Reads the lots as the search sees them, and draws bags from them.
import sql { Row }
import time { Date }
import server/db { Tx }
import server/http { SignedIn }
import ./access { Lots, SalesOfficer, Worker }
import ./batches
import ./blend { BagsLeft, Blend, Draw, Lot, Member, Verdict, Wanted }
import ./orders { Order }
import ./quality { Results }
import ./sheet { SavedDraw, Sheet }

data StockRow is Row {
  id: Int,
  member_id: Int,
  member_name: Text,
  delivered_on: Date,
  bags_left: BagsLeft,
  results: Results,
  checks: List<Verdict>,
}

// A lot with no results can't be blended, so it's left out.
fn measured(user: SignedIn<Worker>, edit tx: Tx, lots: sql.Rows<Lots>) -> List<Lot> {
  rows = tx.all<StockRow>("""
    select lot.id, lot.member_id, member.name as member_name, lot.delivered_on,
      lot.bags - lot.bags_drawn as bags_left, lot.moisture, lot.starch, lot.fiber,
      array(select verdict from {access.safety_checks(user)} where lot_id = lot.id) as checks
    from {lots} join {access.members(user)} on member.id = lot.member_id
    where lot.moisture is not null and lot.starch is not null and lot.fiber is not null
    order by lot.id
    """)

  rows.map(found => Lot {
    id: found.id,
    member: Member { id: found.member_id, name: found.member_name },
    delivered_on: found.delivered_on,
    bags_left: found.bags_left,
    results: found.results,
    checks: found.checks,
  })
}

// Unsafe lots are included. It's for blend.stet to refuse them.
pub fn on_hand(user: SignedIn<Worker>, edit tx: Tx) -> List<Lot> {
  measured(user, edit tx, access.lots(user).where("bags_drawn < bags"))
}

// Whether `checked` has the proposed flour, from lots that still have what they were chosen by.
spec fn is_as_proposed(checked: Blend, proposed: Blend, lots: [Lot]) -> Bool {
  blend.are_from(checked.draws, lots)
    and checked.draws.size == proposed.draws.size
    and every at, draw in checked.draws {
      draw.bags == proposed.draws[at].bags
        and draw.lot.id == proposed.draws[at].lot.id
        and draw.lot.bags_left <= proposed.draws[at].lot.bags_left
        and draw.lot.results == proposed.draws[at].lot.results
        and draw.lot.delivered_on == proposed.draws[at].lot.delivered_on
    }
}

spec fn has_changed(proposed: Blend, lots: [Lot]) -> Bool {
  any draw in proposed.draws {
    any lot in lots { lot.id == draw.lot.id and lot != draw.lot }
  }
}

// In these two, each batch is held to what the earlier ones leave.
spec fn are_as_proposed(checked: [Blend], proposed: [Blend], lots: [Lot]) -> Bool {
  checked.size == proposed.size
    and batches.are_in_stock(checked, lots)
    and every at, batch in checked {
      is_as_proposed(batch, proposed[at], batches.left_after(lots, proposed[..at]))
    }
}

spec fn any_has_changed(proposed: [Blend], lots: [Lot]) -> Bool {
  any at, batch in proposed { has_changed(batch, batches.left_after(lots, proposed[..at])) }
}

// Fills an open order with the blends that were found for its batches, if they still meet every
// rule with their lots as they are now, and neither the lab nor sales has corrected what they were
// chosen by. Returns whether it did.
pub fn fill(sales: SalesOfficer, edit tx: Tx, order: Order, proposed: [Blend]) -> Bool {
  // What's saved is the proposed flour, and was checked against lots read in this transaction.
  claim before save(_, _, filled, checked) {
    filled == order
      and last measured returned current
      and are_as_proposed(checked, proposed, current)
  }

  // Flour that was chosen for other batches or limits than the order now has is never drawn.
  claim before save(_, _, _, _) { batches.are_for(proposed, order.wanted()) }

  claim if succeeds {
    save.calls.size == if result { 1 } else { 0 }
  }

  // Otherwise it only declines if a chosen lot has changed, so no fill searches again for nothing.
  claim if succeeds and not result and batches.are_for(proposed, order.wanted()) {
    last measured returned current and any_has_changed(proposed, current)
  }

  // A blend may well meet corrected limits without being the best for them.
  wanted = order.wanted()
  if proposed.map(batch => batch.wanted) != wanted { return false }

  ids = lot_ids(proposed)
  current = measured(sales.user, edit tx, access.lots(sales.user).where("id = any({ids})"))
  save(sales, edit tx, order, recheck_all(wanted, proposed, current) else return false)
  true
}

fn lot_ids(blends: [Blend]) -> List<Int> {
  blends.flat_map(batch => batch.draws.map(draw => draw.lot.id))
}

fn recheck_all(wanted: [Wanted], proposed: [Blend], current: [Lot]) -> List<Blend>? {
  require proposed.size == wanted.size
  claim if result is some(checked) {
    batches.are_for(checked, wanted) and are_as_proposed(checked, proposed, current)
  }

  claim if result is none and batches.are_for(proposed, wanted) {
    any_has_changed(proposed, current)
  }

  var checked = List<Blend>(), left = copy current
  for at, batch in proposed {
    invariant checked.size == at and batches.is_deducted(left, current, proposed[..at])

    proof batches.deducted_is_left(left, current, proposed[..at])
    again = try recheck(wanted[at], batch, left)
    spec before = left
    batches.deduct(edit left[..], again)
    proof batches.deductions_add_up(left, before, current, checked, again)
    checked.push(again)
  }

  checked
}

fn recheck(wanted: Wanted, proposed: Blend, left: [Lot]) -> Blend? {
  claim if result is some(checked) {
    checked.wanted == wanted and is_as_proposed(checked, proposed, left)
  } else {
    proposed.wanted != wanted or has_changed(proposed, left)
  }

  claim if result is some(checked) {
    every id: Int {
      batches.bags_taken([checked], id) == batches.bags_taken([proposed], id)
    }
  }

  draws = proposed.draws.map(draw => {
    lot = left.first_where(lot => lot.id == draw.lot.id) else panic("a measured lot stays")
    Draw { lot, bags: draw.bags }
  })

  for at, draw in draws {
    was = proposed.draws[at].lot
    if draw.lot.results != was.results or draw.lot.delivered_on != was.delivered_on { return none }

    // More bags may allow a better blend, but fewer can't.
    if draw.lot.bags_left > was.bags_left { return none }
  }

  Blend.of(wanted, draws)
}

fn save(sales: SalesOfficer, edit tx: Tx, order: Order, checked: [Blend]) {
  proved require batches.are_for(checked, order.wanted())

  // Each batch is saved once, for this order and under its own number, and nothing else is.
  claim before save_batch(_, _, filled, number, saved) {
    filled == order and number == save_batch.calls.size + 1 and checked.get(number - 1) == saved
  }

  claim if succeeds { save_batch.calls.size == checked.size }

  // This comes first, so that a second fill of the order conflicts here and is run again, instead
  // of failing on a duplicate draw.
  tx.must_change("update {access.orders_for(sales)} set status = 'filled' where id = {order.id}")

  // A batch has its lots in order of id, but two loads could reach the same lots in opposite
  // orders, and deadlock.
  if checked.size > 1 {
    _ = tx.all<Int>("""
      select id from {access.lots_to_draw(sales)} where id = any({lot_ids(checked)})
      order by id for no key update
      """)
  }

  for at, batch in checked { save_batch(sales, edit tx, order, at + 1, batch) }
}

fn save_batch(sales: SalesOfficer, edit tx: Tx, order: Order, number: Int, checked: Blend) {
  // Each of the blend's draws is saved once, for this batch, and nothing else is.
  claim before save_draw(_, _, filled, batch, saved) {
    filled == order
      and batch == number
      and checked.draws.get(save_draw.calls.size) is some(draw)
      and saved.is_of(draw)
  }

  claim if succeeds { save_draw.calls.size == checked.draws.size }

  for draw in checked.draws {
    saved = SavedDraw { lot_id: draw.lot.id, bags: draw.bags, results: draw.lot.results }
    save_draw(sales, edit tx, order, number, saved)
  }
}

fn save_draw(sales: SalesOfficer, edit tx: Tx, order: Order, batch: Int, draw: SavedDraw) {
  Results { moisture, starch, fiber } = draw.results
  tx.execute("""
    insert into {access.draws_for(sales)} (order_id, batch, lot_id, bags, moisture, starch, fiber)
    values ({order.id}, {batch}, {draw.lot_id}, {draw.bags}, {moisture}, {starch}, {fiber})
    """)
  tx.must_change("""
    update {access.lots_to_draw(sales)} set bags_drawn = bags_drawn + {draw.bags}
    where id = {draw.lot_id}
    """)
}

data BatchDraw is Row { batch: Int, draw: SavedDraw }

// Each batch's draws, in mixing order.
fn saved_draws(user: SignedIn<Worker>, edit tx: Tx, order: Order) -> List<List<SavedDraw>> {
  rows = tx.all<BatchDraw>(
    "select * from {access.draws(user)} where order_id = {order.id} order by batch, lot_id"
  )
  rows.chunks_by(found => found.batch).map(batch => batch.map(found => found.draw))
}

// The sheet of a filled order.
pub fn sheet_of(user: SignedIn<Worker>, edit tx: Tx, order: Order) -> Sheet {
  claim if succeeds {
    last saved_draws(order: order) returned drawn
      and last measured returned lots
      and result.shows(drawn, lots)
  }

  claim if succeeds { result.whole.value.bags == order.bags }

  drawn = saved_draws(user, edit tx, order)
  ids = drawn.flat_map(batch => batch.map(draw => draw.lot_id))
  made = sheet.for_saved(drawn, measured(user, edit tx, access.lots(user).where("id = any({ids})")))
  if made.whole.value.bags != order.bags { panic("a filled order's draws add up to it") }
  made
}
