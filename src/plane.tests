type Slope = Int where -9 <= it <= 9
type Offset = Int where -60 <= it <= 60
data Line { per_x: Slope, per_y: Slope, constant: Offset }

fn Line.linear(self) -> Linear { Linear { per_x: @per_x, per_y: @per_y, constant: @constant } }

const square = Span { low: -6, high: 6 }

test "finds as cheap a point as trying every point does" (lines: [Line; 3], cost: Line) {
  sides = lines.map(line => line.linear())
  var costs = List<Int>()
  for x in -6..=6 {
    for y in -6..=6 {
      if sides.all(side => side.at(x, y) >= 0) { costs.push(cost.linear().at(x, y)) }
    }
  }

  found = cheapest(sides, square, square, cost.linear())
  expect found.map(point => cost.linear().at(point.x, point.y)) == costs.min()
  if found is some(point) { expect sides.all(side => side.at(point.x, point.y) >= 0) }
}

test "a polygon may lie between the whole points" {
  // The line 2x + 2y = 1.
  sides = [
    Linear { per_x: 2, per_y: 2, constant: -1 },
    Linear { per_x: -2, per_y: -2, constant: 1 },
  ]
  expect not shadow(sides, square).is_empty()
  expect cheapest(sides, square, square, sides[0]) is none
}
