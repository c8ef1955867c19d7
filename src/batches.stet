// Splits an order into batches, and chooses a blend for each in turn.
part proofs/batches

import ./blend { Bags, Blend, Lot, Wanted }
import ./obstacle { Obstacle }
import ./ranking
import ./search

// What each batch has to be. The last has whatever remains.
pub fn of(whole: Wanted, batch_bags: Bags) -> List<Wanted> {
  claim result.sum(batch => batch.bags) == whole.bags
  claim every at, batch in result {
    batch.limits == whole.limits
      and if at < result.size - 1 { batch.bags == batch_bags } else { batch.bags <= batch_bags }
  }

  var wanted = List<Wanted>(), rest = whole.bags
  while rest > batch_bags {
    wanted.push(Wanted { ..whole, bags: batch_bags })
    rest -= batch_bags
  }

  wanted.push(Wanted { ..whole, bags: rest })
  wanted
}

// Whether there's a blend for each batch, and no other.
pub spec fn are_for(blends: [Blend], wanted: [Wanted]) -> Bool {
  blends.size == wanted.size and every at, found in blends { found.wanted == wanted[at] }
}

pub spec fn bags_taken(blends: [Blend], lot_id: Int) -> Int {
  blends.sum(found => found.draws.sum(draw => if draw.lot.id == lot_id { draw.bags } else { 0 }))
}

// The stock once these blends have been drawn.
pub spec fn left_after(lots: [Lot], blends: [Blend]) -> [Lot] {
  lots.map(lot => Lot { ..lot, bags_left: max(0, lot.bags_left - bags_taken(blends, lot.id)) })
}

pub spec fn are_in_stock(blends: [Blend], lots: [Lot]) -> Bool {
  every lot in lots { bags_taken(blends, lot.id) <= lot.bags_left }
}

// Whether `left` is the stock with exactly these blends' bags taken out.
pub spec fn is_deducted(left: [Lot], lots: [Lot], blends: [Blend]) -> Bool {
  left.size == lots.size and every at, lot in lots {
    left[at] == Lot { ..lot, bags_left: left[at].bags_left }
      and left[at].bags_left == lot.bags_left - bags_taken(blends, lot.id)
  }
}

// Takes a blend's bags out of the lots that it was chosen from.
pub fn deduct(edit lots: [Lot], found: Blend) {
  claim is_deducted(lots, old lots, [found])

  for edit lot in lots {
    lot.bags_left -= found.draws.sum(draw => if draw.lot.id == lot.id { draw.bags } else { 0 })
  }
}

pub type Plan =
  | complete(List<Blend>)
  | stopped(List<Blend>, Obstacle)  // The batches that can be made, and why the next one can't.

// Whether each blend is the best for its batch, from what the earlier ones leave.
spec fn are_best(blends: [Blend], wanted: [Wanted], lots: [Lot]) -> Bool {
  blends.size <= wanted.size and are_in_stock(blends, lots) and every at, found in blends {
    found.wanted == wanted[at]
      and ranking.is_best(found.draws, wanted[at], left_after(lots, blends[..at]))
  }
}

// Whether no lot is overdrawn, each batch has the best blend that's left for it, and the plan only
// stops at a batch that has none, with the true reason.
pub spec fn Plan.is_right_for(self, wanted: [Wanted], lots: [Lot]) -> Bool {
  match self {
    :complete(blends) => blends.size == wanted.size and are_best(blends, wanted, lots)
    :stopped(blends, why) => are_best(blends, wanted, lots)
      and wanted.get(blends.size) is some(next)
      and not blend.can_fill(next, left_after(lots, blends))
      and why.is_true_of(next, left_after(lots, blends))
  }
}

// An earlier batch is never rearranged to help a later one.
pub fn plan(wanted: [Wanted], lots: [Lot]) -> Plan {
  claim result.is_right_for(wanted, lots)

  var blends = List<Blend>(), left = copy lots
  for at, batch in wanted {
    // Each batch is searched for in what the earlier ones leave.
    invariant blends.size == at and is_deducted(left, lots, blends)

    // A batch stays the best as more are added, since it only depends on those before it.
    invariant are_best(blends, wanted, lots)

    proof deducted_is_left(left, lots, blends)
    best =
      search.best_blend(batch, left) else return :stopped(blends, obstacle.explain(batch, left))
    spec before = left
    deduct(edit left[..], best)
    proof deductions_add_up(left, before, lots, blends, best)
    blends.push(best)
  }

  :complete(blends)
}
