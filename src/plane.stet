// Finds the best whole-number point in a polygon. Sharing an order among three lots comes to that,
// since the bags from two of them fix the bags from the third.

// A linear function of a point.
pub data Linear { per_x: Int, per_y: Int, constant: Int }

pub fn Linear.at(self, x: Int, y: Int) -> Int { @per_x * x + @per_y * y + @constant }

pub spec fn value(line: Linear, x: Int, y: Int) -> Int {
  line.per_x * x + line.per_y * y + line.constant
}

// A point is in a polygon if none of its sides is negative there.
pub spec fn is_inside(sides: [Linear], x: Int, y: Int) -> Bool {
  every side in sides { value(side, x, y) >= 0 }
}

// These two return a side of a polygon, which isn't negative where the bound is met.
pub fn Linear.at_least(self, bound: Int) -> Linear {
  Linear { ..self, constant: @constant - bound }
}

pub fn Linear.at_most(self, bound: Int) -> Linear {
  Linear { per_x: -@per_x, per_y: -@per_y, constant: bound - @constant }
}

// Moves a side inward until it touches a whole point, which empties many thin polygons.
fn Linear.tightened(self) -> Linear {
  claim every x: Int {
    every y: Int {
      if value(self, x, y) >= 0 { value(result, x, y) >= 0 }
    }
  }

  step = @per_x.gcd(@per_y)
  if step == 0 { return self }
  Linear { per_x: @per_x / step, per_y: @per_y / step, constant: @constant.floor_div(step) }
}

// The whole numbers from `low` to `high`, both included.
pub data Span { low: Int, high: Int }

pub spec fn holds(span: Span, n: Int) -> Bool { span.low <= n <= span.high }

pub fn Span.is_empty(self) -> Bool { @low > @high }

// Returns the part of the span where `slope * n + constant` isn't negative.
fn Span.narrowed(self, slope: Int, constant: Int) -> Span {
  claim every n: Int {
    holds(result, n) == (holds(self, n) and slope * n + constant >= 0)
  }

  if slope > 0 {
    return Span { low: max(@low, -constant.floor_div(slope)), high: @high }
  }

  if slope < 0 {
    return Span { low: @low, high: min(@high, constant.floor_div(-slope)) }
  }

  if constant >= 0 { self } else { Span { low: 1, high: 0 } }
}

// Returns the part of `xs` that the polygon covers, by Fourier-Motzkin elimination. It may be too
// thin to hold a whole y at each x.
pub fn shadow(sides: [Linear], xs: Span) -> Span {
  claim every x: Int {
    every y: Int {
      if holds(xs, x) and is_inside(sides, x, y) { holds(result, x) }
    }
  }

  claim every x: Int {
    if holds(result, x) { holds(xs, x) }
  }

  var span = xs
  for floor in sides {
    if floor.per_y == 0 { span = span.narrowed(floor.per_x, floor.constant) }
    if floor.per_y <= 0 { continue }

    // There's room for a y only where each floor is below each ceiling.
    for ceiling in sides {
      if ceiling.per_y >= 0 { continue }
      span = span.narrowed(
        ceiling.per_x * floor.per_y - floor.per_x * ceiling.per_y,
        ceiling.constant * floor.per_y - floor.constant * ceiling.per_y,
      )
      if span.is_empty() { return span }
    }
  }

  span
}

// Returns the part of `ys` that's in the polygon at `x`.
fn column(sides: [Linear], x: Int, ys: Span) -> Span {
  claim every y: Int {
    holds(result, y) == (holds(ys, y) and is_inside(sides, x, y))
  }

  var span = ys
  for side in sides {
    span = span.narrowed(side.per_y, side.per_x * x + side.constant)
  }

  span
}

pub data Point { x: Int, y: Int }

// Returns the point of the polygon, within `xs` and `ys`, at which `cost` is least.
pub fn cheapest(sides: [Linear], xs: Span, ys: Span, cost: Linear) -> Point? {
  claim if result is some(best) {
    holds(xs, best.x) and holds(ys, best.y) and is_inside(sides, best.x, best.y)
  }

  claim every x: Int {
    every y: Int {
      if holds(xs, x) and holds(ys, y) and is_inside(sides, x, y) {
        result is some(best) and value(cost, best.x, best.y) <= value(cost, x, y)
      }
    }
  }

  var best: Point? = none
  span = shadow(sides.map(side => side.tightened()), xs)
  for x in span.low..=span.high {
    fitting = column(sides, x, ys)
    if fitting.is_empty() { continue }
    y = if cost.per_y >= 0 { fitting.low } else { fitting.high }
    if best is some(point) and cost.at(point.x, point.y) <= cost.at(x, y) { continue }
    best = Point { x, y }
  }

  best
}
