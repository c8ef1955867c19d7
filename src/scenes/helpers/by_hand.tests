// Reads and writes a scene's database directly, instead of through the server.
import sql
import server/db { Schema }
import server/test_db
import /src/database

// The migrations of a release from before the first one whose SQL has these words.
pub fn migrations_before(words: Str) -> List<db.Step> {
  steps = database.Migrations.steps
  at = steps.find_where(step => step.statement().with_placeholders().contains(words))
  copy steps[..at else panic("a migration has those words")]
}

pub fn all_rows() -> List<List<Text?>> {
  test_db.rows("""
    select account::text from account union all select member::text from member
    union all select lot::text from lot union all select safety_check::text from safety_check
    union all select sales_order::text from sales_order union all select draw::text from draw
    order by 1
    """)
}

// Runs a statement that doesn't come through the server, and returns why it was rejected, if it
// was.
pub fn rejection_of(statement: sql.Statement) -> Text? {
  with db.Pool = db.new_pool(), db.Db = test_db.of_scene() {
    _ = db.execute(statement) catch e { return e.operator_message() }
  }

  none
}

// Whether that rule of the database rejects the statement.
pub fn breaks(rule: Str, statement: sql.Statement) -> Bool {
  rejection_of(statement) is some(why) and why.contains(rule)
}

// A statement that fills order 1. Each draw is a batch, a lot and its bags.
pub fn fill_in_sql(draws: [(Int, Int, Int)], moisture_error: Int = 0) -> sql.Statement {
  (numbers, lot_ids, bags) = (draws.map(d => d.0), draws.map(d => d.1), draws.map(d => d.2))
  """
    with taken as (
        select * from unnest({numbers}::bigint[], {lot_ids}::bigint[], {bags}::bigint[])
          as t(batch, lot_id, bags)),
      drawn as (
        update lot set bags_drawn = (select sum(taken.bags) from taken where lot_id = lot.id)
        where id in (select lot_id from taken)),
      filled as (update sales_order set status = 'filled' where id = 1)
    insert into draw (order_id, batch, lot_id, bags, moisture, starch, fiber)
    select 1, batch, lot_id, taken.bags, moisture + {moisture_error}, starch, fiber
    from taken join lot on id = lot_id
    """
}

// As if through another copy of the server, order 1 is corrected, and gets 10 bags of the one lot.
pub fn fill_by_hand() {
  expect rejection_of("update sales_order set moisture_max = 12") is none
  expect rejection_of(fill_in_sql([(1, 1, 10)])) is none
}
