import ./blend { Lot }
import ./samples { lot, order }

fn blend_of(parts: [(Lot, Bags)]) -> Blend {
  draws = parts.map(((from, bags)) => Draw { lot: from, bags })
  Blend.of(order(draws.sum(draw => draw.bags)), draws) else panic("any flour will do")
}

fn sheet_for(parts: [(Lot, Bags)]) -> Mix { for_blends([blend_of(parts)]).whole.value }

test "averages are weighted by bags, and shown to the nearest hundredth" {
  made = sheet_for([(lot(1, 9, 11, 70, 1), 1), (lot(2, 9, 12, 80.01, 1.01), 2)])
  expect made.averages == Results { moisture: 11.67, starch: 76.67, fiber: 1.01 }
}

test "a member with two lots is credited once, and a namesake apart" {
  (ada, other_ada) = (Member { id: 1, name: "Ada" }, Member { id: 2, name: "Ada" })
  made = sheet_for([
    (Lot { ..lot(1, 9), member: ada }, 2),
    (Lot { ..lot(2, 9), member: other_ada }, 3),
    (Lot { ..lot(3, 9), member: ada }, 4),
  ])
  expect made.contributions
    == [Contribution { member: ada, bags: 6 }, Contribution { member: other_ada, bags: 3 }]
}

test "the top of a sheet has each lot and member once, and each batch has its own" {
  ada = Member { id: 9, name: "Ada" }
  (first, last) = (Lot { ..lot(1, 9), member: ada }, Lot { ..lot(4, 9), member: ada })
  made = for_blends([
    blend_of([(lot(2, 9), 1), (lot(3, 9), 2), (last, 3)]),
    blend_of([(first, 4), (lot(3, 9), 5)]),
  ])

  mixes = [made.whole.value] + made.batches.map(batch => batch.mix.value)
  expect made.batches.map(batch => batch.number) == [1, 2]
  expect mixes.map(mix => mix.bags) == [15, 6, 9]
  expect mixes.map(mix => mix.lots.map(line => (line.lot_id, line.bags)))
    == [[(1, 4), (2, 1), (3, 7), (4, 3)], [(2, 1), (3, 2), (4, 3)], [(1, 4), (3, 5)]]
  expect mixes.map(mix => mix.contributions.map(share => (share.member.id, share.bags)))
    == [[(9, 7), (2, 1), (3, 7)], [(2, 1), (3, 2), (9, 3)], [(9, 4), (3, 5)]]
}

test "a whole order's averages are rounded once, and not from its batches'" {
  made = for_blends([
    blend_of([(lot(1, 1, 11), 1), (lot(2, 1, 11.01), 1)]),
    blend_of([(lot(3, 1, 11), 1)]),
  ])
  expect made.batches.map(batch => batch.mix.value.averages.moisture) == [11.01, 11]
  expect made.whole.value.averages.moisture == 11
}
