// The lab records each delivery as a lot.
import error
import json { Json }
import sql { Row }
import time { Date }
import server/db { Page, Tx }
import server/http { Created, SignedIn }
import server/owned
import server/row
import server/row_ids { Id }
import server/verbs { Verbs }
import ./access { LabWorker, Lots }
import ./blend { Bags, BagsLeft }

pub fn add_routes(edit router: http.Router<Text>) {
  router.query("GET /lots", list_lots)
  router.query("GET /lots/:id", show_lot)
  router.change("POST /lots", add_lot)
  router.change("PATCH /lots/:id", correct_lot)
}

data LotRow is Row { id: Id<Lots>, member_id: Int, delivered_on: Date, bags: Int, bags_drawn: Int }

data LotView is Json { id: Id<Lots>, member_id: Int, delivered_on: Date, bags: Int, bags_left: Int }

fn LotRow.view(self) -> LotView {
  LotView {
    id: @id,
    member_id: @member_id,
    delivered_on: @delivered_on,
    bags: @bags,
    bags_left: @bags - @bags_drawn,
  }
}

data Filter is http.Query { member_id: Int? = none, in_stock: Bool? = none }

fn list_lots(
  user: SignedIn<Text>,
  edit tx: Tx,
  filter: Filter,
  paging: owned.Wanted<100>,
) -> Page<LotView> {
  var rows = access.lots(user)
  if filter.member_id is some(id) { rows = rows.where("member_id = {id}") }
  if filter.in_stock is some(in_stock) { rows = rows.where("(bags_drawn < bags) = {in_stock}") }
  page = tx.page<LotRow>(rows, "id", paging.page())
  Page { items: page.items.map(lot => lot.view()), next: page.next }
}

fn show_lot(user: SignedIn<Text>, edit tx: Tx, id: Int) -> LotView {
  error.found(tx.find<LotRow>(access.lots(user), id)).view()
}

// Nigeria is an hour ahead of UTC all year.
fn today() -> Date { time.date(Clock.now() + 1h) }

// A mistyped year would make a lot the first or the last to be used.
fn check_delivery_date(date: Date) {
  valid: Date? = if date.year >= 2000 and date <= today() { date } else { none }
  _ = error.check_field("delivered_on", valid, "must be between the year 2000 and today")
}

data NewLot is Json { member_id: Int, bags: Bags, delivered_on: Date? }

fn add_lot(lab: LabWorker, edit tx: Tx, new: NewLot) -> Created<LotView> {
  delivered_on = new.delivered_on else today()
  check_delivery_date(delivered_on)
  member = tx.one<Int>("select id from {access.members(lab.user)} where id = {new.member_id}")
  member_id = error.check_field("member_id", member, "isn't a member")
  id = row.required(tx.execute_one<Int>("""
    insert into {access.lots_for(lab)} (member_id, delivered_on, bags)
    values ({member_id}, {delivered_on}, {new.bags}) returning id
    """))
  Created(show_lot(lab.user, edit tx, id))
}

// `bags` counts those that were drawn too. It can be lowered to write off spoiled flour.
data Delivery is Json { bags: BagsLeft, delivered_on: Date }

fn correct_lot(lab: LabWorker, edit tx: Tx, id: Int, patch: http.Patch<Delivery>) -> LotView {
  lots = access.lots_for(lab)
  lot = error.found(tx.find<LotRow>(lots, id))
  corrected = patch.applied_to(Delivery { bags: lot.bags, delivered_on: lot.delivered_on })
  check_delivery_date(corrected.delivered_on)
  if corrected.bags < lot.bags_drawn {
    fail error.conflict("More bags than that have already been drawn.", code: "already_drawn")
  }

  tx.must_change("""
    update {lots} set bags = {corrected.bags}, delivered_on = {corrected.delivered_on}
    where id = {id}
    """)
  show_lot(lab.user, edit tx, id)
}
