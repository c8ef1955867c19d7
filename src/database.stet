// The tables, and the rules that Postgres keeps about them, whoever writes.
import server/db
import server/idempotency_sql

pub type Migrations {}

// At startup the server runs any of these that it hasn't run before. To change a table, add a step
// at the end, and never edit one that has run.
pub Migrations is db.Schema {
  steps = [
    db.app_id("cc095533195895e7"),
    idempotency_sql.create_table,
    db.step("create_member", "create table member (id bigserial primary key, name text not null)"),
    db.step(
      "create_account",
      """
        create table account (
          id bigserial primary key,
          name text not null,
          role text not null check (role in ('lab', 'sales', 'manager')),
          token_hash bytea unique);
        insert into account (name, role) values ('admin', 'manager')
        """,
    ),
    db.step(
      "create_lot",
      """
        create table lot (
          id bigserial primary key,
          member_id bigint not null references member,
          delivered_on date not null,
          bags bigint not null check (bags between 0 and 10000),
          bags_drawn bigint not null default 0,
          constraint never_overdrawn check (bags_drawn between 0 and bags));
        create index lot_by_member on lot (member_id, id);
        create index lot_in_stock on lot (id) where bags_drawn < bags
        """,
    ),
  ]
}
