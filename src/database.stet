// The tables, and the rules that Postgres keeps about them, whoever writes.
import server/db
import server/db_rules
import server/idempotency_sql

pub type Migrations {}

// At startup the server runs any of these that it hasn't run before. To change a table, add a step
// at the end, and never edit one that has run.
pub Migrations is db.Schema {
  steps = [
    db.app_id("cc095533195895e7"),
    idempotency_sql.create_table,
    db.step("create_member", "create table member (id bigserial primary key, name text not null)"),
    db.step(
      "create_account",
      """
        create table account (
          id bigserial primary key,
          name text not null,
          role text not null check (role in ('lab', 'sales', 'manager')),
          token_hash bytea unique);
        insert into account (name, role) values ('admin', 'manager')
        """,
    ),
    db.step(
      "create_lot",
      """
        create table lot (
          id bigserial primary key,
          member_id bigint not null references member,
          delivered_on date not null,
          bags bigint not null check (bags between 0 and 10000),
          bags_drawn bigint not null default 0,
          constraint never_overdrawn check (bags_drawn between 0 and bags));
        create index lot_by_member on lot (member_id, id);
        create index lot_in_stock on lot (id) where bags_drawn < bags
        """,
    ),
    db.step(
      "add_lab_results",
      """
        alter table lot
          add moisture numeric(5, 2) check (moisture between 0 and 100),
          add starch numeric(5, 2) check (starch between 0 and 100),
          add fiber numeric(5, 2) check (fiber between 0 and 100),
          add constraint all_results_or_none check (num_nulls(moisture, starch, fiber) in (0, 3));
        create table safety_check (
          id bigserial primary key,
          lot_id bigint not null references lot,
          name text not null,
          verdict text not null check (verdict in ('passed', 'failed')),
          recorded_at timestamptz not null default now());
        create index safety_check_by_lot on safety_check (lot_id, id)
        """,
    ),
    db_rules.on_update("safety_check_is_final", "safety_check", "false"),
    db_rules.on_delete("safety_check_is_kept", "safety_check", "false"),
    db.step(
      "create_sales_order",
      """
        create table sales_order (
          id bigserial primary key,
          buyer text not null,
          bags bigint not null check (bags between 1 and 10000),
          moisture_min numeric(5, 2) not null,
          moisture_max numeric(5, 2) not null,
          starch_min numeric(5, 2) not null,
          starch_max numeric(5, 2) not null,
          fiber_min numeric(5, 2) not null,
          fiber_max numeric(5, 2) not null,
          status text not null default 'open' check (status in ('open', 'filled', 'canceled')),
          created_at timestamptz not null default now(),
          check (0 <= moisture_min and moisture_min <= moisture_max and moisture_max <= 100),
          check (0 <= starch_min and starch_min <= starch_max and starch_max <= 100),
          check (0 <= fiber_min and fiber_min <= fiber_max and fiber_max <= 100));
        create index sales_order_by_status on sales_order (status, id)
        """,
    ),
    db_rules.on_update("closed_order_is_final", "sales_order", "old.status = 'open'"),
    // A draw keeps the results that its blend was worked out from, since a lot's can be corrected.
    db.step(
      "create_draw",
      """
        create table draw (
          order_id bigint not null references sales_order,
          lot_id bigint not null references lot,
          bags bigint not null check (bags >= 1),
          moisture numeric(5, 2) not null,
          starch numeric(5, 2) not null,
          fiber numeric(5, 2) not null,
          primary key (order_id, lot_id));
        create index draw_by_lot on draw (lot_id)
        """,
    ),
    db_rules.on_update("draw_is_final", "draw", "false"),
    db_rules.on_delete("draw_is_kept", "draw", "false"),
    db_rules.always(
      "lot_adds_up",
      "lot",
      "bags_drawn = (select coalesce(sum(draw.bags), 0) from draw where draw.lot_id = lot.id)",
    ),
    db_rules.always(
      "order_adds_up",
      "sales_order",
      """
        (select coalesce(sum(draw.bags), 0) from draw where draw.order_id = sales_order.id)
          = case when status = 'filled' then bags else 0 end
        """,
    ),
    db_rules.always(
      "at_most_three_lots",
      "sales_order",
      "(select count(*) from draw where draw.order_id = sales_order.id) <= 3",
    ),
    db_rules.always(
      "blend_meets_limits",
      "sales_order",
      """
        status <> 'filled' or (
          (select sum(draw.bags * draw.moisture) from draw where draw.order_id = sales_order.id)
            between bags * moisture_min and bags * moisture_max
          and (select sum(draw.bags * draw.starch) from draw where draw.order_id = sales_order.id)
            between bags * starch_min and bags * starch_max
          and (select sum(draw.bags * draw.fiber) from draw where draw.order_id = sales_order.id)
            between bags * fiber_min and bags * fiber_max)
        """,
    ),
    db_rules.on_insert(
      "draw_has_lots_results",
      "draw",
      """
        exists (
          select 1 from lot where lot.id = new.lot_id
            and lot.moisture = new.moisture and lot.starch = new.starch and lot.fiber = new.fiber)
        """,
    ),

    // This isn't an `always`, since the lab has to be able to record a failure after a draw.
    db_rules.on_insert(
      "drawn_lot_is_safe",
      "draw",
      """
        exists (select 1 from safety_check where lot_id = new.lot_id and verdict = 'passed')
          and not exists (
            select 1 from safety_check where lot_id = new.lot_id and verdict = 'failed')
        """,
    ),

    // A sheet finds each draw's member through its lot, so a new member would take past credits.
    db_rules.on_update("lot_keeps_its_member", "lot", "new.member_id = old.member_id"),

    // The admin's token is a setting. A stored one would outlive a change of that.
    db.step(
      "admin_has_no_stored_token",
      """
        update account set token_hash = null where id = 1;
        alter table account
          add constraint admin_has_no_stored_token check (id <> 1 or token_hash is null)
        """,
    ),

    // An order with no `batch_bags` is one batch.
    db.step(
      "add_order_batch_bags",
      """
        alter table sales_order
          add batch_bags bigint check (batch_bags between 1 and 10000),
          add constraint at_most_100_batches check (bags <= 100 * batch_bags)
        """,
    ),
    db.step(
      "add_draw_batch",
      """
        alter table draw
          add batch bigint not null default 1 constraint batch_counts_from_1 check (batch >= 1),
          drop constraint draw_pkey,
          add constraint draw_pkey primary key (order_id, batch, lot_id)
        """,
    ),

    // With `order_adds_up`, this also means that no batch is missing.
    db_rules.always(
      "batch_adds_up",
      "sales_order",
      """
        not exists (
          select 1 from draw where draw.order_id = sales_order.id group by draw.batch
          having sum(draw.bags) <> least(
            coalesce(sales_order.batch_bags, sales_order.bags),
            sales_order.bags
              - (draw.batch - 1) * coalesce(sales_order.batch_bags, sales_order.bags)))
        """,
    ),
    db_rules.always(
      "batch_has_at_most_three_lots",
      "sales_order",
      """
        not exists (
          select 1 from draw where draw.order_id = sales_order.id group by draw.batch
          having count(*) > 3)
        """,
    ),
    db_rules.always(
      "batch_meets_limits",
      "sales_order",
      """
        not exists (
          select 1 from draw where draw.order_id = sales_order.id group by draw.batch
          having sum(draw.bags * draw.moisture) < sum(draw.bags) * sales_order.moisture_min
            or sum(draw.bags * draw.moisture) > sum(draw.bags) * sales_order.moisture_max
            or sum(draw.bags * draw.starch) < sum(draw.bags) * sales_order.starch_min
            or sum(draw.bags * draw.starch) > sum(draw.bags) * sales_order.starch_max
            or sum(draw.bags * draw.fiber) < sum(draw.bags) * sales_order.fiber_min
            or sum(draw.bags * draw.fiber) > sum(draw.bags) * sales_order.fiber_max)
        """,
    ),
    db_rules.drop("at_most_three_lots"),
    db_rules.drop("blend_meets_limits"),
  ]
}
