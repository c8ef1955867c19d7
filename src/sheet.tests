import ./blend { Lot }
import ./samples { lot, order }

fn sheet_for(parts: [(Lot, Bags)]) -> Sheet {
  draws = parts.map(((from, bags)) => Draw { lot: from, bags })
  for_blend(Blend.of(order(draws.sum(draw => draw.bags)), draws) else panic("any flour will do"))
}

test "averages are weighted by bags, and shown to the nearest hundredth" {
  made = sheet_for([(lot(1, 9, 11, 70, 1), 1), (lot(2, 9, 12, 80.01, 1.01), 2)])
  expect made.averages == Results { moisture: 11.67, starch: 76.67, fiber: 1.01 }
}

test "a member with two lots is credited once, and a namesake apart" {
  (ada, other_ada) = (Member { id: 1, name: "Ada" }, Member { id: 2, name: "Ada" })
  made = sheet_for([
    (Lot { ..lot(1, 9), member: ada }, 2),
    (Lot { ..lot(2, 9), member: other_ada }, 3),
    (Lot { ..lot(3, 9), member: ada }, 4),
  ])
  expect made.contributions
    == [Contribution { member: ada, bags: 6 }, Contribution { member: other_ada, bags: 3 }]
}
