// The lab records each delivery as a lot, and then its results and safety checks.
import error
import json { Json }
import sql { Row }
import time { Date }
import server/db { Page, Tx }
import server/http { Created, SignedIn }
import server/owned
import server/row
import server/row_ids { Id }
import server/verbs { Verbs }
import ./access { LabWorker, Lots, SafetyChecks, Worker }
import ./blend { Bags, BagsLeft, Safety, Verdict }
import ./name { Name }
import ./quality { Percent, Results }

pub fn add_routes(edit router: http.Router<Worker>) {
  router.query("GET /lots", list_lots)
  router.query("GET /lots/:id", show_lot)
  router.change("POST /lots", add_lot)
  router.change("PATCH /lots/:id", correct_lot)
  router.change("PUT /lots/:id/results", record_results)
  router.change("POST /lots/:id/safety-checks", record_check)
}

data LotRow is Row {
  id: Id<Lots>,
  member_id: Int,
  delivered_on: Date,
  bags: Int,
  bags_drawn: Int,
  moisture: Percent?,
  starch: Percent?,
  fiber: Percent?,
}

fn LotRow.results(self) -> Results? {
  Results { moisture: try @moisture, starch: try @starch, fiber: try @fiber }
}

data Check is Json, Row { id: Id<SafetyChecks>, name: Text, verdict: Verdict, recorded_at: Moment }
data CheckRow is Row { lot_id: Id<Lots>, made: Check }

data LotView is Json {
  id: Id<Lots>,
  member_id: Int,
  delivered_on: Date,
  bags: Int,
  bags_left: Int,
  results: Results?,
  safety: Safety,
  safety_checks: List<Check>,
}

fn views(user: SignedIn<Worker>, edit tx: Tx, lots: [LotRow]) -> List<LotView> {
  ids = lots.map(lot => lot.id)
  all_checks = tx.all<CheckRow>(
    "select * from {access.safety_checks(user)} where lot_id = any({ids}) order by id"
  )

  lots.map(lot => {
    checks = all_checks.filter(found => found.lot_id == lot.id).map(found => found.made)
    LotView {
      id: lot.id,
      member_id: lot.member_id,
      delivered_on: lot.delivered_on,
      bags: lot.bags,
      bags_left: lot.bags - lot.bags_drawn,
      results: lot.results(),
      safety: blend.safety(checks.map(made => made.verdict)),
      safety_checks: checks,
    }
  })
}

data Filter is http.Query { member_id: Int? = none, in_stock: Bool? = none }

fn list_lots(
  user: SignedIn<Worker>,
  edit tx: Tx,
  filter: Filter,
  paging: owned.Wanted<100>,
) -> Page<LotView> {
  var rows = access.lots(user)
  if filter.member_id is some(id) { rows = rows.where("member_id = {id}") }
  if filter.in_stock is some(in_stock) { rows = rows.where("(bags_drawn < bags) = {in_stock}") }
  page = tx.page<LotRow>(rows, "id", paging.page())
  Page { items: views(user, edit tx, page.items), next: page.next }
}

fn show_lot(user: SignedIn<Worker>, edit tx: Tx, id: Int) -> LotView {
  lot = error.found(tx.find<LotRow>(access.lots(user), id))
  views(user, edit tx, [lot])[0]
}

// Nigeria is an hour ahead of UTC all year.
fn today() -> Date { time.date(Clock.now() + 1h) }

// A mistyped year would make a lot the first or the last to be used.
fn check_delivery_date(date: Date) {
  valid: Date? = if date.year >= 2000 and date <= today() { date } else { none }
  _ = error.check_field("delivered_on", valid, "must be between the year 2000 and today")
}

data NewLot is Json { member_id: Int, bags: Bags, delivered_on: Date? }

fn add_lot(lab: LabWorker, edit tx: Tx, new: NewLot) -> Created<LotView> {
  delivered_on = new.delivered_on else today()
  check_delivery_date(delivered_on)
  member = tx.one<Int>("select id from {access.members(lab.user)} where id = {new.member_id}")
  member_id = error.check_field("member_id", member, "isn't a member")
  id = row.required(tx.execute_one<Int>("""
    insert into {access.lots_for(lab)} (member_id, delivered_on, bags)
    values ({member_id}, {delivered_on}, {new.bags}) returning id
    """))
  Created(show_lot(lab.user, edit tx, id))
}

// `bags` counts those that were drawn too. It can be lowered to write off spoiled flour.
data Delivery is Json { bags: BagsLeft, delivered_on: Date }

fn correct_lot(lab: LabWorker, edit tx: Tx, id: Int, patch: http.Patch<Delivery>) -> LotView {
  lots = access.lots_for(lab)
  lot = error.found(tx.find<LotRow>(lots, id))
  corrected = patch.applied_to(Delivery { bags: lot.bags, delivered_on: lot.delivered_on })
  check_delivery_date(corrected.delivered_on)
  if corrected.bags < lot.bags_drawn {
    fail error.conflict("More bags than that have already been drawn.", code: "already_drawn")
  }

  tx.must_change("""
    update {lots} set bags = {corrected.bags}, delivered_on = {corrected.delivered_on}
    where id = {id}
    """)
  show_lot(lab.user, edit tx, id)
}

// These replace any earlier results.
fn record_results(lab: LabWorker, edit tx: Tx, id: Int, results: Results) -> LotView {
  tx.must_change("""
    update {access.lots_for(lab)}
    set moisture = {results.moisture}, starch = {results.starch}, fiber = {results.fiber}
    where id = {id}
    """)
  show_lot(lab.user, edit tx, id)
}

data NewCheck is Json { name: Name, verdict: Verdict }

fn record_check(lab: LabWorker, edit tx: Tx, id: Int, new: NewCheck) -> Created<LotView> {
  // Reading the lot also makes this conflict with a fill that's drawing from it, so that the fill
  // can't commit on the checks as they were.
  _ = error.found(tx.find<LotRow>(access.lots(lab.user), id))
  tx.execute("""
    insert into {access.safety_checks_for(lab)} (lot_id, name, verdict)
    values ({id}, {new.name}, {new.verdict})
    """)
  Created(show_lot(lab.user, edit tx, id))
}
