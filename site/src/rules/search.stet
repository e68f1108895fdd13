// Matches untidy playing, which has stray taps, stumbles or a heavy swing. One odd tap can be read
// in several ways, so this keeps several readings going, and lets the later taps decide.
import ./layout { Layout, Stroke }
import ./matches { Match, Matches }
import ./pattern { slots_per_bar }
import ./slips { Slips, longest_slip, shortest_slip }

const readings_kept = 16

// A tap that's a whole gap from where it was expected costs 1, and the cost goes by the square.
const stray_cost = 0.25
const miss_cost = 0.15

// A long pause is one lapse, so it costs no more than this many misses.
const most_misses_charged = 3

// How much of each surprise goes into a reading's idea of the player's offset, of their tempo, and
// of their lean at that place. A lean that was learned any faster would pick up their wobble.
const offset_gain = 0.45
const slope_gain = 0.07
const lean_gain = 0.03
const steepest_slope = 0.35

// Strokes that are close together say little about tempo, so no span counts as shorter than this.
const shortest_span_ms = 500.0

// Once they're alone, a player may change tempo sooner than those gains could follow. So before
// each tap, the best few readings also try these changes of slope, which reach a fifth of the
// tempo.
const slope_changes = [-0.1, 0.1, -0.18, 0.23]
const readings_changed = 4

// Even the largest change costs less than a miss, if the player has been precise. The rougher
// they've been, the more it costs, or a reading would chase their wobble.
const change_cost_per_slope = 0.6
const change_cost_per_variance = 14.0
const variance_gain = 0.06

// Over a rest of more than a bar, a slope that's too slight for the gains to have caught adds up to
// whole strokes. So the best reading also tries each slope, this near to its average so far, that
// would bring a stroke to the tap.
const slope_doubt = 0.1

// Slopes that are closer than this count as the same tempo.
const same_slope = 0.05

// A player may also slip by up to three sixteenths, and carry on from there. That takes a bar or
// two to pay, so readings only compete with those that have as many slips, while they're not far
// behind.
const slips_kept = 8
const readings_slipped = 2
const furthest_behind = 1.0

// Someone who has slipped may well slip back, and a slip may be spread over several taps.
const first_slip_cost = 0.45
const later_slip_cost = 0.3
const spread_cost = 0.05

// One account of the taps so far. The player's pulse was `offset` late at `as_of`, and gets `slope`
// later with each millisecond. They play each place late by its lean as well.
//
// `surprises` has the latest at each slot of the bar. `recent_variance` is how much they
// vary, in gaps, from one bar to the next, so that no lean adds to it.
//
// They last slipped at `slipped_at`. If that was the latest tap, `slip` is how far they've gone.
type Reading {
  matches: Matches = Matches(),
  next_stroke: Size = 0,
  as_of: Int = 0,
  offset: F64 = 0.0,
  slope: F64 = 0.0,
  leans: [F64; slots_per_bar] = [0.0; slots_per_bar],
  surprises: [F64; slots_per_bar] = [0.0; slots_per_bar],
  recent_variance: F64 = 0.0,
  slipped_at: Int? = none,
  slip: F64 = 0.0,
  cost: F64 = 0.0,
}

// The best matches that have no slip in them, and the best of all.
pub data Likeliest { plain: Matches, best: Matches }

pub fn likeliest(taps: [Int], layout: Layout, slips: Slips) -> Likeliest {
  end = taps.last() else return Likeliest { plain: Matches(), best: Matches() }

  // The readings with no slip come first, then those with one, and so on.
  var ranks: List<List<Reading>> = [[Reading {}]]

  // An even part sounds the same after a slip, and so may less than a bar of any other.
  can_tell = slips == :followed and not layout.plan.pattern.is_even()
  for tap, time in taps {
    ranks = next_ranks(ranks, tap, time, layout, tries_slips: can_tell and time + layout.bar <= end)
  }

  Likeliest {
    plain: best_at_end(ranks[0], end, layout.strokes),
    best: best_at_end(ranks.flatten(), end, layout.strokes),
  }
}

fn next_ranks(
  ranks: [List<Reading>],
  tap: Size,
  time: Int,
  layout: Layout,
  tries_slips: Bool,
) -> List<List<Reading>> {
  var next = List<List<Reading>>(), slipping = List<Reading>()
  for rank, readings in ranks {
    most = if rank == 0 { readings_kept } else { slips_kept }
    next.push(cheapest(continued(readings, tap, time, layout) + slipping, most))
    slipping = readings.first_items(readings_slipped)
      .filter(reading => tries_slips and reading.has_settled(time, layout))
      .flat_map(reading => reading.slipping_to(tap, time, layout, is_spread: false))
  }

  next.push(cheapest(slipping, slips_kept))
  least = next.filter_map(readings => readings.first()?.cost).min() else panic("one is always kept")
  for edit readings in next[1..] {
    readings.retain(reading => reading.cost < least + furthest_behind)
  }

  while next[next.size - 1].is_empty() { _ = next.pop() }

  next
}

// The ways in which some readings, best first, can take one more tap without a new slip.
fn continued(take readings: List<Reading>, tap: Size, time: Int, layout: Layout) -> List<Reading> {
  if time >= layout.silence and not readings.is_empty() {
    best =
      readings.first_items(readings_changed).filter(reading => reading.has_settled(time, layout))
    readings += best.flat_map(reading => reading.at_other_tempos(layout.silence))
    if time - max(readings[0].as_of, layout.silence) > layout.rest {
      readings += readings[0].through_rest(time, layout.strokes, layout.silence, layout.bar)
    }
  }

  var next = List<Reading>()
  for reading in readings {
    next.push(Reading { ..reading, slip: 0.0, cost: reading.cost + stray_cost })
    for stroke in reading.strokes_around(time, layout.strokes) {
      next.push(reading.after(Match { tap, stroke }, time, layout.strokes[stroke], layout.gap))
    }

    if reading.slip != 0.0 {
      next += reading.slipping_to(tap, time, layout, is_spread: true)
    }
  }

  next
}

// No later match will charge a reading for the strokes that it has just let pass.
fn best_at_end(readings: [Reading], end: Int, strokes: [Stroke]) -> Matches {
  costs =
    readings.map(reading => reading.cost + cost_of_misses(reading.strokes_passed(end, strokes)))
  readings[costs.find_min_by(cost => cost) else panic("one is always kept")].matches
}

fn cost_of_misses(count: Int) -> F64 { miss_cost * F64(min(count, most_misses_charged)) }

fn Reading.offset_at(self, time: Int) -> F64 { @offset + @slope * F64(time - @as_of) }

fn Reading.expected(self, stroke: Stroke) -> F64 {
  F64(stroke.time) + @offset_at(stroke.time) + @leans[stroke.place]
}

// The tempo changes at the latest match, or as the band stops if that's later.
fn Reading.at_other_tempos(self, silence: Int) -> List<Reading> {
  slope_changes.map(change => Reading {
    ..self,
    as_of: max(@as_of, silence),
    slope: @slope + change,
    cost: @cost
      + change_cost_per_slope * change.abs()
      + change_cost_per_variance * @recent_variance,
  })
}

// The player kept their own pulse from the latest match, and came back in at `time`.
fn Reading.through_rest(
  self,
  time: Int,
  strokes: [Stroke],
  silence: Int,
  bar: Int,
) -> List<Reading> {
  from = max(@as_of, silence)

  // Over less than a bar, wobble would pass for a steep slope.
  average = @offset / F64(max(from - silence, bar))
  strokes[@next_stroke..].filter(stroke => stroke.time > from).filter_map(stroke => {
    slope = (F64(time - stroke.time) - @leans[stroke.place] - @offset) / F64(stroke.time - from)
    change = (slope - average).abs()
    if change > slope_doubt { return none }
    Reading { ..self, as_of: from, slope, cost: @cost + change_cost_per_slope * change }
  })
}

// For a bar after a slip, a reading neither slips again nor changes tempo.
fn Reading.has_settled(self, time: Int, layout: Layout) -> Bool {
  since = @slipped_at else return true
  time >= since + layout.bar
}

// The player slipped just as far as would bring one of the silence's strokes to this tap. If that
// `is_spread`, it's more of the slip that they made at the tap before.
fn Reading.slipping_to(
  self,
  tap: Size,
  time: Int,
  layout: Layout,
  is_spread: Bool,
) -> List<Reading> {
  var found = List<Reading>()
  (so_far, cost) = if is_spread {
    (@slip, spread_cost)
  } else {
    (0.0, if @slipped_at is none { first_slip_cost } else { later_slip_cost })
  }

  for stroke in @next_stroke..layout.strokes.size {
    size = F64(time) - @expected(layout.strokes[stroke])
    sixteenths = (so_far + size) / F64(layout.sixteenth)
    if sixteenths < -longest_slip { break }
    if layout.strokes[stroke].time < layout.silence or size * so_far < 0.0 { continue }
    if not (shortest_slip <= sixteenths.abs() <= longest_slip) { continue }

    moved = Reading { ..self, offset: @offset + size, slipped_at: time, cost: @cost + cost }
    matched = moved.after(Match { tap, stroke }, time, layout.strokes[stroke], layout.gap)
    found.push(Reading { ..matched, slip: so_far + size })
  }

  found
}

// How many free strokes this reading expects before `time`.
fn Reading.strokes_passed(self, time: Int, strokes: [Stroke]) -> Int {
  strokes[@next_stroke..].partition_point(stroke => @expected(stroke) < F64(time))
}

// The free strokes that this reading expects just before and just after `time`.
fn Reading.strokes_around(self, time: Int, strokes: [Stroke]) -> List<Size> {
  passed = @strokes_passed(time, strokes)
  [passed - 1, passed]
    .filter(step => 0 <= step < strokes.size - @next_stroke)
    .map(step => Size(@next_stroke + step))
}

fn Reading.after(self, pair: Match, time: Int, stroke: Stroke, gap: Int) -> Reading {
  var matches = @matches, leans = @leans, surprises = @surprises
  if not matches.add(pair) { panic("only free strokes are tried") }
  surprise = F64(time) - @expected(stroke)
  span = max(F64(stroke.time - @as_of), shortest_span_ms)

  // A stroke mustn't lean so far that it could stand in for its neighbor.
  furthest = F64(gap) / 3.0
  leans[stroke.place] = (leans[stroke.place] + lean_gain * surprise).clamp(-furthest, furthest)

  variance = ((surprise - surprises[stroke.slot_in_bar]) / F64(gap)).powi(2) / 2.0
  surprises[stroke.slot_in_bar] = surprise

  Reading {
    matches,
    next_stroke: pair.stroke + 1,
    as_of: stroke.time,
    offset: @offset_at(stroke.time) + offset_gain * surprise,
    slope: (@slope + slope_gain * surprise / span).clamp(-steepest_slope, steepest_slope),
    leans,
    surprises,
    recent_variance: @recent_variance + variance_gain * (variance - @recent_variance),
    slipped_at: @slipped_at,
    cost: @cost + (surprise / F64(gap)).powi(2) + cost_of_misses(pair.stroke - @next_stroke),
  }
}

// Readings that end on the same match, at the same tempo, have much the same future.
fn Reading.is_like(self, other: Reading) -> Bool {
  @matches.pairs.last() == other.matches.pairs.last() and (@slope - other.slope).abs() < same_slope
}

// Of the readings that are alike, only the best is kept.
fn cheapest(take readings: List<Reading>, most: Int) -> List<Reading> {
  readings.sort_by(reading => reading.cost)
  var kept = List<Reading>()
  for reading in take readings {
    if kept.size == most { break }
    if not kept.any(other => other.is_like(reading)) { kept.push(reading) }
  }

  kept
}
