// Draws the smoothest curve through some points that leaves only random scatter beside it.

// A curve looks about this many slots each way. A wide one ignores more of the scatter, and a
// narrow one can follow a sharper turn.
const widths = [12.0, 6.0, 3.0]

// By chance, neighbors' leftovers seldom go together by more than this many standard errors.
const standard_errors = 1.5

// Each point's value is its height plus its leftover. The curve follows the scatter a little, so
// the leftovers hold only `freedom` points' worth of it.
pub data Curve { heights: List<F64>, leftovers: List<F64>, freedom: F64 }

// The points are (slot, value), in order.
pub fn through(points: [(Int, F64)]) -> Curve {
  var found = with_width(points, widths[0])
  for width in widths[1..] {
    if found.cuts_corners() { found = with_width(points, width) }
  }

  found
}

// The scatter's standard deviation, if `also_fitted` other figures were taken out of the points.
pub fn Curve.scatter(self, also_fitted: Int) -> F64 {
  (@squares() / max(1.0, @freedom - F64(also_fitted))).sqrt()
}

fn Curve.squares(self) -> F64 { @leftovers.sum(leftover => leftover * leftover) }

// A turn that's too sharp for a curve leaves a run of points on one side of it. One fumble doesn't.
fn Curve.cuts_corners(self) -> Bool {
  var together = 0.0
  for i in 1..@leftovers.size { together += @leftovers[i - 1] * @leftovers[i] }

  together > standard_errors * @squares() / F64(@leftovers.size).sqrt()
}

fn with_width(points: [(Int, F64)], width: F64) -> Curve {
  var drawn = Curve { heights: [], leftovers: [], freedom: 0.0 }
  for i, (slot, value) in points {
    shares = shares_in_line(points.map(((other, _)) => F64(other - slot) / width))
    height = List.filled_by(points.size, j => shares[j] * points[j].1).sum()
    drawn.heights.push(height)
    drawn.leftovers.push(value - height)
    drawn.freedom += 1.0 - 2.0 * shares[i] + shares.sum(share => share * share)
  }

  drawn
}

// A line is fitted to points at these distances, and near ones count most. This gives each point's
// share in its height at distance 0.
fn shares_in_line(distances: [F64]) -> List<F64> {
  total = distances.sum(x => bell(x))
  middle = distances.sum(x => bell(x) * x) / total
  run = distances.sum(x => bell(x) * (x - middle).powi(2))

  // A point with no neighbors has no slope.
  tilt = if run < 0.001 { 0.0 } else { middle / run }
  distances.map(x => bell(x) * (1.0 / total - tilt * (x - middle)))
}

fn bell(x: F64) -> F64 { (-x * x / 2.0).exp() }
