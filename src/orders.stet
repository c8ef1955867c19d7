// The sales officer enters buyers' orders, and corrects them.
import error
import json { Json }
import sql { Row }
import server/db { Page, Tx }
import server/http { Created, SignedIn }
import server/owned
import server/row
import server/row_ids { Id }
import server/verbs { Verbs }
import ./access { Orders, SalesOfficer, Worker }
import ./batches
import ./blend { Bags, Wanted }
import ./name { Name }
import ./no_input { NoFields }
import ./quality { Limits, Percent, Range }

pub fn add_routes(edit router: http.Router<Worker>) {
  router.read("GET /orders", list_orders)
  router.query("GET /orders/:id", find)
  router.change("POST /orders", add_order)
  router.change("PATCH /orders/:id", correct_order)
  router.change("POST /orders/:id/cancel", cancel)
}

pub type Status = open | filled | canceled
pub Status is Json
pub Status is Row

pub data Order is Json {
  id: Id<Orders>,
  buyer: Text,
  bags: Bags,
  batch_bags: Bags?,
  limits: Limits,
  status: Status,
  created_at: Moment,
}

data OrderRow is Row {
  id: Id<Orders>,
  buyer: Text,
  bags: Bags,
  batch_bags: Bags?,
  moisture_min: Percent,
  moisture_max: Percent,
  starch_min: Percent,
  starch_max: Percent,
  fiber_min: Percent,
  fiber_max: Percent,
  status: Status,
  created_at: Moment,
}

fn OrderRow.order(self) -> Order {
  limits = Limits {
    moisture: Range { min: @moisture_min, max: @moisture_max },
    starch: Range { min: @starch_min, max: @starch_max },
    fiber: Range { min: @fiber_min, max: @fiber_max },
  }

  Order {
    id: @id,
    buyer: @buyer,
    bags: @bags,
    batch_bags: @batch_bags,
    limits,
    status: @status,
    created_at: @created_at,
  }
}

// What each batch has to be, in mixing order.
pub fn Order.wanted(self) -> List<Wanted> {
  claim result.sum(batch => batch.bags) == @bags
  claim every batch in result { batch.limits == @limits }
  claim match @batch_bags {
    none => result.size == 1
    some(full) => every at, batch in result {
      batch.bags == full or (at == result.size - 1 and batch.bags < full)
    }
  }

  batches.of(Wanted { bags: @bags, limits: @limits }, @batch_bags else @bags)
}

pub fn Order.require_open(self) {
  match @status {
    :open => {}
    :filled => fail error.conflict("That order has been filled.", code: "filled")
    :canceled => fail error.conflict("That order has been canceled.", code: "canceled")
  }
}

pub fn find(user: SignedIn<Worker>, edit tx: Tx, id: Int) -> Order {
  error.found(tx.find<OrderRow>(access.orders(user), id)).order()
}

pub fn is_filled(user: SignedIn<Worker>, id: Int) -> Bool {
  db.one<Status>("select status from {access.orders(user)} where id = {id}") == :filled
}

// `lot_id` finds the buyers who got a lot, as when it fails a later check.
data Filter is http.Query { status: Status? = none, lot_id: Int? = none }

fn list_orders(user: SignedIn<Worker>, filter: Filter, paging: owned.Wanted<100>) -> Page<Order> {
  var rows = access.orders(user)
  if filter.status is some(status) { rows = rows.where("status = {status}") }
  if filter.lot_id is some(lot_id) {
    rows = rows.where(
      "id in (select draw.order_id from {access.draws(user)} where draw.lot_id = {lot_id})"
    )
  }

  page = db.page<OrderRow>(rows, "id", paging.page())
  Page { items: page.items.map(found => found.order()), next: page.next }
}

// What sales enters, and may correct.
data Terms { buyer: Name, bags: Bags, batch_bags: Bags?, limits: Limits }

// A patch is merged into this JSON. A null holds `batch_bags` in its place there, so that of
// several bad fields, the first is named whether or not the order had one.
Terms is Json { writes_null = true }

fn Order.terms(self) -> Terms {
  Terms { buyer: @buyer, bags: @bags, batch_bags: @batch_bags, limits: @limits }
}

const max_batches = 100

// The types of the fields have all the other rules for an order.
spec fn Terms.could_be_entered(self) -> Bool { @bags.ceil_div(@batch_bags else @bags) <= 100 }

fn Terms.check_batch_count(self) {
  claim succeeds == @could_be_entered()

  size = @batch_bags else return
  valid: Bags? = if @bags <= max_batches * size { size } else { none }
  _ = error.check_field("batch_bags", valid, "must make at most 100 batches")
}

fn add_order(sales: SalesOfficer, edit tx: Tx, new: Terms) -> Created<Order> {
  claim if succeeds { new.could_be_entered() }

  new.check_batch_count()
  Limits { moisture, starch, fiber } = new.limits
  added = tx.execute_one<OrderRow>("""
    insert into {access.orders_for(sales)} (buyer, bags, batch_bags,
      moisture_min, moisture_max, starch_min, starch_max, fiber_min, fiber_max)
    values ({new.buyer}, {new.bags}, {new.batch_bags},
      {moisture.min}, {moisture.max}, {starch.min}, {starch.max}, {fiber.min}, {fiber.max})
    returning *
    """)
  Created(row.required(added).order())
}

fn correct_order(sales: SalesOfficer, edit tx: Tx, id: Int, patch: http.Patch<Terms>) -> Order {
  // What's saved is the patch over this order's values, as this transaction read them.
  claim before save_terms(_, _, saved_id, terms) {
    saved_id == id
      and last find(id: id) returned found
      and found.status == :open
      and last Order.terms(self: found) returned kept
      and last http.Patch<Terms>.applied_to(current: kept) returned patched
      and patched == terms
  }

  claim if succeeds { save_terms.calls.size == 1 }

  order = find(sales.user, edit tx, id)
  order.require_open()
  corrected = patch.applied_to(order.terms())
  corrected.check_batch_count()
  save_terms(sales, edit tx, id, corrected)
}

fn save_terms(sales: SalesOfficer, edit tx: Tx, id: Int, terms: Terms) -> Order {
  proved require terms.could_be_entered()

  Limits { moisture, starch, fiber } = terms.limits
  saved = tx.execute_one<OrderRow>("""
    update {access.orders_for(sales)}
    set buyer = {terms.buyer}, bags = {terms.bags}, batch_bags = {terms.batch_bags},
      moisture_min = {moisture.min}, moisture_max = {moisture.max},
      starch_min = {starch.min}, starch_max = {starch.max},
      fiber_min = {fiber.min}, fiber_max = {fiber.max}
    where id = {id} returning *
    """)
  row.required(saved).order()
}

fn cancel(
  sales: SalesOfficer,
  edit tx: Tx,
  request: http.Request,
  id: Int,
  body: http.Body,
  fields: http.Later<NoFields>,
) -> Order {
  no_input.check_request(request, body, fields)
  order = find(sales.user, edit tx, id)
  order.require_open()
  tx.must_change("update {access.orders_for(sales)} set status = 'canceled' where id = {id}")
  Order { ..order, status: :canceled }
}
