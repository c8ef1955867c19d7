// Reads the lots as the search sees them.
import sql { Row }
import time { Date }
import server/db { Tx }
import server/http { SignedIn }
import ./access { Lots }
import ./blend { BagsLeft, Lot, Member, Verdict }
import ./quality { Results }

data StockRow is Row {
  id: Int,
  member_id: Int,
  member_name: Text,
  delivered_on: Date,
  bags_left: BagsLeft,
  results: Results,
  checks: List<Verdict>,
}

// A lot with no results can't be blended, so it's left out.
fn measured(user: SignedIn<Text>, edit tx: Tx, lots: sql.Rows<Lots>) -> List<Lot> {
  rows = tx.all<StockRow>("""
    select lot.id, lot.member_id, member.name as member_name, lot.delivered_on,
      lot.bags - lot.bags_drawn as bags_left, lot.moisture, lot.starch, lot.fiber,
      array(select verdict from {access.safety_checks(user)} where lot_id = lot.id) as checks
    from {lots} join {access.members(user)} on member.id = lot.member_id
    where lot.moisture is not null and lot.starch is not null and lot.fiber is not null
    order by lot.id
    """)

  rows.map(found => Lot {
    id: found.id,
    member: Member { id: found.member_id, name: found.member_name },
    delivered_on: found.delivered_on,
    bags_left: found.bags_left,
    results: found.results,
    checks: found.checks,
  })
}

// Unsafe lots are included. It's for blend.stet to refuse them.
pub fn on_hand(user: SignedIn<Text>, edit tx: Tx) -> List<Lot> {
  measured(user, edit tx, access.lots(user).where("bags_drawn < bags"))
}
