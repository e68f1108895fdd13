// Fits the lilts and one pulse to some hits, once it's known where the pulse turned and which
// strokes lean by themselves.
import ./chance
import ./curve { Curve }
import ./jumps
import ./leaning { Apart }
import ./lilt { Lilt }
import ./lines { Lines, grouped, level }
import ./plan { Plan }
import ./slips { Slips }
import ./tally { Hit }
import ./turns { Turn }

// One hit for each group of strokes goes to its lilt, and this many more are needed for tempo and
// wobble.
const spare_hits = 3

// Each hit's error is its drift, its lean and its leftover. `wobble` is the leftovers' standard
// deviation, and `unevenness` is a rougher one that was taken before the drift was drawn.
pub data Fitted {
  drifts: List<F64>,
  leans: List<F64>,
  leftovers: List<F64>,
  slope: F64,
  heading: F64,
  lilts: List<Lilt>,
  apart: Apart,
  wobble: F64,
  unevenness: F64,
}

// Returns none if there are too few hits, or none of them is the anchor's.
pub fn fit(plan: Plan, hits: [Hit], turned: [Turn], apart: Apart, slips: Slips) -> Fitted? {
  part = plan.pattern
  groups = grouped(part, hits, apart)
  if hits.size < groups.size + spare_hits or not groups.has(leaning.anchor_of(part, apart)) {
    return none
  }

  parallel = Lines(groups)
  lilts = lilt.find(part, hits, turned, apart)
  leans = hits.map(hit => lilt.lean_at(lilts, hit.slot))

  // What looks like a slip may be part of a swerve, which the curve follows better by itself.
  var pulse = pulse_of(hits, leans, parallel.slope, [])
  slipped = if slips == :followed { jumps.find(plan, turned, hits, leans) } else { [] }
  if not slipped.is_empty() {
    heading = Lines(grouped(part, turns.undo(slipped, hits), apart)).slope
    slipping = pulse_of(hits, leans, heading, slipped)
    if slipping.wobble(lilts) < pulse.wobble(lilts) { pulse = slipping }
  }

  Fitted {
    drifts: List.filled_by(hits.size, i => pulse.drift(i, hits[i].slot)),
    leans,
    leftovers: pulse.bends.leftovers,
    slope: parallel.slope,
    heading: pulse.heading,
    lilts,
    apart,
    wobble: pulse.wobble(lilts),
    unevenness: chance.unevenness(parallel.leftovers(part, hits, apart), groups.size),
  }
}

// The pulse is a steady tempo with a smooth curve on top. No such curve can follow a slip, so any
// slips are `jumps` on top of that.
type Pulse { heading: F64, bends: Curve, jumps: List<Turn> }

fn pulse_of(hits: [Hit], leans: [F64], heading: F64, jumps: [Turn]) -> Pulse {
  levels = List.filled_by(hits.size, i => {
    slot = hits[i].slot
    (slot, level(hits[i], heading) - leans[i] - jumps.sum(jump => jump.at(slot)))
  })

  Pulse { heading, bends: curve.through(levels), jumps: jumps.list() }
}

fn Pulse.drift(self, hit: Int, slot: Int) -> F64 {
  @heading * F64(slot) + @bends.heights[hit] + @jumps.sum(jump => jump.at(slot))
}

fn Pulse.wobble(self, lilts: [Lilt]) -> F64 {
  @bends.scatter(also_fitted: lilts.size + @jumps.size)
}
