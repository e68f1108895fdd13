// Matches untidy playing, which has stray taps, stumbles or a heavy swing. One odd tap can be read
// in several ways, so this keeps several readings going, and lets the later taps decide.
import ./leaning
import ./matches { Match, Matches }
import ./pattern { slots_per_bar, slots_per_beat }
import ./plan { Plan }

const readings_kept = 16

// A tap that's a whole gap from where it was expected costs 1, and the cost goes by the square.
const stray_cost = 0.25
const miss_cost = 0.15

// A long pause is one lapse, so it costs no more than this many misses.
const most_misses_charged = 3

// How much of each surprise goes into a reading's idea of the player's offset, of their tempo, and
// of their lean at that place. A lean that was learned any faster would pick up their wobble.
const offset_gain = 0.45
const slope_gain = 0.07
const lean_gain = 0.03
const steepest_slope = 0.35

// Strokes that are close together say little about tempo, so no span counts as shorter than this.
const shortest_span_ms = 500.0

// Once they're alone, a player may change tempo sooner than those gains could follow. So before
// each tap, the best few readings also try these changes of slope, which reach a fifth of the
// tempo.
const slope_changes = [-0.1, 0.1, -0.18, 0.23]
const readings_changed = 4

// Even the largest change costs less than a miss, if the player has been precise. The rougher
// they've been, the more it costs, or a reading would chase their wobble.
const change_cost_per_slope = 0.6
const change_cost_per_roughness = 14.0
const roughness_gain = 0.06

// Over a rest of more than a bar, a slope that's too slight for the gains to have caught adds up to
// whole strokes. So the best reading also tries each slope, this near to its average so far, that
// would bring a stroke to the tap.
const slope_doubt = 0.1

// A part that has rests of over a beat needs that across those too, if they last this many gaps.
const gaps_in_rest = 6

// Slopes that are closer than this count as the same tempo.
const same_slope = 0.05

// A player may also slip by up to three sixteenths, and carry on from there. That takes a bar or
// two to pay, so readings only compete with those that have as many slips, while they're not far
// behind.
const slips_kept = 8
const readings_slipped = 2
const furthest_behind = 1.0

// These are in sixteenths, with room for wobble.
const shortest_slip = 0.4
const longest_slip = 3.5

// Someone who has slipped may well slip back, and a slip may be spread over several taps.
const first_slip_cost = 0.45
const later_slip_cost = 0.3
const spread_cost = 0.05

// A stroke that's this much of a sixteenth out, bar after bar, isn't leaning but misplaced.
const furthest_lean = 0.8

// The round's plan, each stroke's slot, and whether to look for slips.
pub type Layout { plan: Plan, slots: List<Int>, may_slip: Bool }

pub fn Layout.new(plan: Plan, slots: [Int], may_slip: Bool = true) -> Layout {
  Layout { plan, slots: slots.list(), may_slip }
}

type Stroke { time: Int, place: Int, slot_in_bar: Int }

// The strokes to match, some lengths in milliseconds, and the time at which the band stops. A
// pause that's longer than `rest` may hide a change of tempo.
type Part { strokes: List<Stroke>, gap: Int, sixteenth: Int, bar: Int, rest: Int, silence: Int }

// One account of the taps so far. The player's pulse was `offset` late at `as_of`, and gets `slope`
// later with each millisecond. They play each place late by its lean as well.
//
// `surprises` has the latest at each slot of the bar. `roughness` is their recent variance, in
// gaps, from one bar to the next, so that no lean adds to it.
//
// They last slipped at `slipped_at`. If that was the latest tap, `slip` is how far they've gone.
type Reading {
  matches: Matches = Matches(),
  next_stroke: Size = 0,
  as_of: Int = 0,
  offset: F64 = 0.0,
  slope: F64 = 0.0,
  leans: [F64; slots_per_bar] = [0.0; slots_per_bar],
  surprises: [F64; slots_per_bar] = [0.0; slots_per_bar],
  roughness: F64 = 0.0,
  slipped_at: Int? = none,
  slip: F64 = 0.0,
  cost: F64 = 0.0,
}

pub fn likeliest(taps: [Int], stroke_times: [Int], gap: Int, layout: Layout) -> Matches {
  strokes = List.filled_by(stroke_times.size, i => Stroke {
    time: stroke_times[i],
    place: layout.plan.pattern.place(layout.slots[i]),
    slot_in_bar: layout.slots[i] % slots_per_bar,
  })

  (plan, end) = (layout.plan, taps.last() else return Matches())
  (silence, bar) = (plan.start_of(:soak), plan.time_of(slots_per_bar))
  has_long_rests = plan.pattern.longest_gap() > slots_per_beat
  rest = if has_long_rests { min(bar, gaps_in_rest * gap) } else { bar }
  part = Part { strokes, gap, sixteenth: plan.time_of(1), bar, rest, silence }

  // The readings with no slip come first, then those with one, and so on.
  var ranks: List<List<Reading>> = [[Reading {}]]

  // An even part sounds the same after a slip, and so may less than a bar of any other.
  may_slip = layout.may_slip and not plan.pattern.is_even()
  for tap, time in taps {
    ranks = next_ranks(ranks, tap, time, part, may_slip: may_slip and time + bar <= end)
  }

  var matches = best_at_end(ranks[0], end, strokes)
  best = best_at_end(ranks.flatten(), end, strokes)
  if best != matches and needs_slip(matches, best, taps, part) { matches = best }
  if plan.soak_bars < leaning.fewest_bars { return matches }
  with_far_leans(matches, taps, strokes, part.sixteenth)
}

fn next_ranks(
  ranks: [List<Reading>],
  tap: Size,
  time: Int,
  part: Part,
  may_slip: Bool,
) -> List<List<Reading>> {
  var next = List<List<Reading>>(), slips = List<Reading>()
  for rank, readings in ranks {
    most = if rank == 0 { readings_kept } else { slips_kept }
    next.push(cheapest(continued(readings, tap, time, part) + slips, most))
    slips = readings.first_items(readings_slipped)
      .filter(reading => may_slip and reading.has_settled(time, part))
      .flat_map(reading => reading.slipping_to(tap, time, part, is_spread: false))
  }

  next.push(cheapest(slips, slips_kept))
  least = next.filter_map(readings => readings.first()?.cost).min() else panic("one is always kept")
  for edit readings in next[1..] {
    readings.retain(reading => reading.cost < least + furthest_behind)
  }

  while next[next.size - 1].is_empty() { _ = next.pop() }

  next
}

// The ways in which some readings, best first, can take one more tap without a new slip.
fn continued(take readings: List<Reading>, tap: Size, time: Int, part: Part) -> List<Reading> {
  if time >= part.silence and not readings.is_empty() {
    best = readings.first_items(readings_changed).filter(reading => reading.has_settled(time, part))
    readings += best.flat_map(reading => reading.at_other_tempos(part.silence))
    if time - max(readings[0].as_of, part.silence) > part.rest {
      readings += readings[0].through_rest(time, part.strokes, part.silence, part.bar)
    }
  }

  var next = List<Reading>()
  for reading in readings {
    next.push(Reading { ..reading, slip: 0.0, cost: reading.cost + stray_cost })
    for stroke in reading.strokes_around(time, part.strokes) {
      next.push(reading.after(Match { tap, stroke }, time, part.strokes[stroke], part.gap))
    }

    if reading.slip != 0.0 {
      next += reading.slipping_to(tap, time, part, is_spread: true)
    }
  }

  next
}

// No later match will charge a reading for the strokes that it has just let pass.
fn best_at_end(readings: [Reading], end: Int, strokes: [Stroke]) -> Matches {
  costs =
    readings.map(reading => reading.cost + cost_of_misses(reading.strokes_passed(end, strokes)))
  readings[costs.find_min_by(cost => cost) else panic("one is always kept")].matches
}

// Misses or a heavy lean can look like a slip. So one is only believed if the `plain` matches have
// more strays, misplace a stroke, or end further off than a slip goes. If they misplace one in the
// wash, it's the delay or the part that's wrong.
fn needs_slip(plain: Matches, slipped: Matches, taps: [Int], part: Part) -> Bool {
  (some(last), some(other)) = (plain.pairs.last(), slipped.pairs.last()) else return true
  in_wash = steps(plain, taps, part, pair => part.strokes[pair.stroke].time < part.silence)
  if in_wash.any(stroke => stroke.size > 2 and is_misplaced(stroke, part)) { return false }

  apart = part.error(last, taps) - part.error(other, taps)
  plain.pairs.size < slipped.pairs.size
    or F64(apart.abs()) > longest_slip * F64(part.sixteenth)
    or steps(plain, taps, part, pair => not slipped.pairs.has(pair))
      .any(stroke => is_misplaced(stroke, part))
}

// For each stroke of the bar, how far the error moves at each of its matches that's `wanted`. After
// a stray, that's taken to be a sixteenth.
fn steps(matches: Matches, taps: [Int], part: Part, wanted: fn(Match) -> Bool) -> List<List<Int>> {
  var found = Map<Int, List<Int>>()
  for i, pair in matches.pairs {
    if i == 0 or not wanted(pair) { continue }
    before = matches.pairs[i - 1]
    step = (part.error(pair, taps) - part.error(before, taps)).abs()
    edit moves = found.get_or_insert(part.strokes[pair.stroke].slot_in_bar, [])
    moves.push(if pair.tap > before.tap + 1 { part.sixteenth } else { step })
  }

  found.values()
}

fn Part.error(self, pair: Match, taps: [Int]) -> Int { taps[pair.tap] - @strokes[pair.stroke].time }

fn is_misplaced(moves: [Int], part: Part) -> Bool {
  F64(moves.sum()) >= furthest_lean * F64(part.sixteenth * moves.size)
}

// A stroke that leans by most of a gap looks like a miss with a stray beside it. If they're less
// than `reach` apart, and that stroke leans much the same in another bar, they're matched after
// all.
fn with_far_leans(matches: Matches, taps: [Int], strokes: [Stroke], reach: Int) -> Matches {
  var pairs = List<Match>()
  for i, pair in matches.pairs {
    pairs.push(pair)
    next = matches.pairs.get(i + 1) else Match { tap: taps.size, stroke: strokes.size }
    if next.tap == pair.tap + 1 or next.stroke == pair.stroke + 1 { continue }

    lean = lean_after(pair, taps, strokes) else continue
    is_habit = matches.pairs.any(
      other => other != pair
        and strokes[other.stroke].slot_in_bar == strokes[pair.stroke].slot_in_bar
        and lean_after(other, taps, strokes) is some(again)
        and 2 * (again - lean).abs() < lean.abs()
    )
    if is_habit and lean.abs() < reach {
      pairs.push(Match { tap: pair.tap + 1, stroke: pair.stroke + 1 })
    }
  }

  var all = Matches()
  for pair in pairs {
    if not all.add(pair) { panic("only free taps and strokes are added") }
  }

  all
}

// How much later the next tap is for the next stroke than this pair's tap is for its own.
fn lean_after(pair: Match, taps: [Int], strokes: [Stroke]) -> Int? {
  (tap, stroke) = (try taps.get(pair.tap + 1), try strokes.get(pair.stroke + 1))
  (tap - stroke.time) - (taps[pair.tap] - strokes[pair.stroke].time)
}

fn cost_of_misses(count: Int) -> F64 { miss_cost * F64(min(count, most_misses_charged)) }

fn Reading.offset_at(self, time: Int) -> F64 { @offset + @slope * F64(time - @as_of) }

fn Reading.expected(self, stroke: Stroke) -> F64 {
  F64(stroke.time) + @offset_at(stroke.time) + @leans[stroke.place]
}

// The tempo changes at the latest match, or as the band stops if that's later.
fn Reading.at_other_tempos(self, silence: Int) -> List<Reading> {
  slope_changes.map(change => Reading {
    ..self,
    as_of: max(@as_of, silence),
    slope: @slope + change,
    cost: @cost + change_cost_per_slope * change.abs() + change_cost_per_roughness * @roughness,
  })
}

// The player kept their own pulse from the latest match, and came back in at `time`.
fn Reading.through_rest(
  self,
  time: Int,
  strokes: [Stroke],
  silence: Int,
  bar: Int,
) -> List<Reading> {
  from = max(@as_of, silence)

  // Over less than a bar, wobble would pass for a steep slope.
  average = @offset / F64(max(from - silence, bar))
  strokes[@next_stroke..].filter(stroke => stroke.time > from).filter_map(stroke => {
    slope = (F64(time - stroke.time) - @leans[stroke.place] - @offset) / F64(stroke.time - from)
    change = (slope - average).abs()
    if change > slope_doubt { return none }
    Reading { ..self, as_of: from, slope, cost: @cost + change_cost_per_slope * change }
  })
}

// For a bar after a slip, a reading neither slips again nor changes tempo.
fn Reading.has_settled(self, time: Int, part: Part) -> Bool {
  since = @slipped_at else return true
  time >= since + part.bar
}

// The player slipped just as far as would bring one of the silence's strokes to this tap. If that
// `is_spread`, it's more of the slip that they made at the tap before.
fn Reading.slipping_to(self, tap: Size, time: Int, part: Part, is_spread: Bool) -> List<Reading> {
  var found = List<Reading>()
  (so_far, cost) = if is_spread {
    (@slip, spread_cost)
  } else {
    (0.0, if @slipped_at is none { first_slip_cost } else { later_slip_cost })
  }

  for stroke in @next_stroke..part.strokes.size {
    size = F64(time) - @expected(part.strokes[stroke])
    sixteenths = (so_far + size) / F64(part.sixteenth)
    if sixteenths < -longest_slip { break }
    if part.strokes[stroke].time < part.silence or size * so_far < 0.0 { continue }
    if not (shortest_slip <= sixteenths.abs() <= longest_slip) { continue }

    moved = Reading { ..self, offset: @offset + size, slipped_at: time, cost: @cost + cost }
    matched = moved.after(Match { tap, stroke }, time, part.strokes[stroke], part.gap)
    found.push(Reading { ..matched, slip: so_far + size })
  }

  found
}

// How many free strokes this reading expects before `time`.
fn Reading.strokes_passed(self, time: Int, strokes: [Stroke]) -> Int {
  strokes[@next_stroke..].partition_point(stroke => @expected(stroke) < F64(time))
}

// The free strokes that this reading expects just before and just after `time`.
fn Reading.strokes_around(self, time: Int, strokes: [Stroke]) -> List<Size> {
  passed = @strokes_passed(time, strokes)
  [passed - 1, passed]
    .filter(step => 0 <= step < strokes.size - @next_stroke)
    .map(step => Size(@next_stroke + step))
}

fn Reading.after(self, pair: Match, time: Int, stroke: Stroke, gap: Int) -> Reading {
  var matches = @matches, leans = @leans, surprises = @surprises
  if not matches.add(pair) { panic("only free strokes are tried") }
  surprise = F64(time) - @expected(stroke)
  span = max(F64(stroke.time - @as_of), shortest_span_ms)

  // A stroke mustn't lean so far that it could stand in for its neighbor.
  furthest = F64(gap) / 3.0
  leans[stroke.place] = (leans[stroke.place] + lean_gain * surprise).clamp(-furthest, furthest)

  variance = ((surprise - surprises[stroke.slot_in_bar]) / F64(gap)).powi(2) / 2.0
  surprises[stroke.slot_in_bar] = surprise

  Reading {
    matches,
    next_stroke: pair.stroke + 1,
    as_of: stroke.time,
    offset: @offset_at(stroke.time) + offset_gain * surprise,
    slope: (@slope + slope_gain * surprise / span).clamp(-steepest_slope, steepest_slope),
    leans,
    surprises,
    roughness: @roughness + roughness_gain * (variance - @roughness),
    slipped_at: @slipped_at,
    cost: @cost + (surprise / F64(gap)).powi(2) + cost_of_misses(pair.stroke - @next_stroke),
  }
}

// Readings that end on the same match, at the same tempo, have much the same future.
fn Reading.is_like(self, other: Reading) -> Bool {
  @matches.pairs.last() == other.matches.pairs.last() and (@slope - other.slope).abs() < same_slope
}

// Of the readings that are alike, only the best is kept.
fn cheapest(take readings: List<Reading>, most: Int) -> List<Reading> {
  readings.sort_by(reading => reading.cost)
  var kept = List<Reading>()
  for reading in take readings {
    if kept.size == most { break }
    if not kept.any(other => other.is_like(reading)) { kept.push(reading) }
  }

  kept
}
