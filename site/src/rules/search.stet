// Matches untidy playing, which has stray taps, stumbles or a heavy swing. One odd tap can be read
// in several ways, so this keeps several readings going, and lets the later taps decide.
import ./leaning
import ./matches { Match, Matches }
import ./pattern { slots_per_bar, slots_per_beat }
import ./plan { Plan }

const readings_kept = 16

// A tap that's a whole gap from where it was expected costs 1, and the cost goes by the square.
const stray_cost = 0.25
const miss_cost = 0.15

// A long pause is one lapse, so it costs no more than this many misses.
const most_misses_charged = 3

// How much of each surprise goes into a reading's idea of the player's offset, of their tempo, and
// of their lean at that place. A lean that was learned any faster would pick up their wobble.
const offset_gain = 0.45
const slope_gain = 0.07
const lean_gain = 0.03
const steepest_slope = 0.35

// Strokes that are close together say little about tempo, so no span counts as shorter than this.
const shortest_span_ms = 500.0

// Once they're alone, a player may change tempo sooner than those gains could follow. So before
// each tap, the best few readings also try these changes of slope, which reach a fifth of the
// tempo.
const slope_changes = [-0.1, 0.1, -0.18, 0.23]
const readings_changed = 4

// Even the largest change costs less than a miss, if the player has been precise. The rougher
// they've been, the more it costs, or a reading would chase their wobble.
const change_cost_per_slope = 0.6
const change_cost_per_roughness = 14.0
const roughness_gain = 0.06

// Over a rest of more than a bar, a slope that's too slight for the gains to have caught adds up to
// whole strokes. So the best reading also tries each slope, this near to its average so far, that
// would bring a stroke to the tap.
const slope_doubt = 0.1

// A part that has rests of over a beat needs that across those too, if they last this many gaps.
const gaps_in_rest = 6

// Slopes that are closer than this count as the same tempo.
const same_slope = 0.05

// The round's plan, and each stroke's slot.
pub type Layout { plan: Plan, slots: List<Int> }

pub fn Layout.new(plan: Plan, slots: [Int]) -> Layout { Layout { plan, slots: slots.list() } }

type Stroke { time: Int, place: Int, slot_in_bar: Int }

// One account of the taps so far. The player's pulse was `offset` late at `as_of`, and gets `slope`
// later with each millisecond. They play each place late by its lean as well.
//
// `surprises` has the latest at each slot of the bar. `roughness` is their recent variance, in
// gaps, from one bar to the next, so that no lean adds to it.
type Reading {
  matches: Matches = Matches(),
  next_stroke: Size = 0,
  as_of: Int = 0,
  offset: F64 = 0.0,
  slope: F64 = 0.0,
  leans: [F64; slots_per_bar] = [0.0; slots_per_bar],
  surprises: [F64; slots_per_bar] = [0.0; slots_per_bar],
  roughness: F64 = 0.0,
  cost: F64 = 0.0,
}

pub fn likeliest(taps: [Int], stroke_times: [Int], gap: Int, layout: Layout) -> Matches {
  strokes = List.filled_by(stroke_times.size, i => Stroke {
    time: stroke_times[i],
    place: layout.plan.pattern.place(layout.slots[i]),
    slot_in_bar: layout.slots[i] % slots_per_bar,
  })

  (silence, bar) = (layout.plan.start_of(:soak), layout.plan.time_of(slots_per_bar))
  has_long_rests = layout.plan.pattern.longest_gap() > slots_per_beat
  rest = if has_long_rests { min(bar, gaps_in_rest * gap) } else { bar }
  var readings: List<Reading> = [Reading {}]
  for tap, time in taps {
    if time >= silence {
      best = readings.first_items(readings_changed)
      readings += best.flat_map(reading => reading.at_other_tempos(silence))
      if time - max(readings[0].as_of, silence) > rest {
        readings += readings[0].through_rest(time, strokes, silence, bar)
      }
    }

    var next = List<Reading>()
    for reading in readings {
      next.push(Reading { ..reading, cost: reading.cost + stray_cost })
      for stroke in reading.strokes_around(time, strokes) {
        next.push(reading.after(Match { tap, stroke }, time, strokes[stroke], gap))
      }
    }

    readings = cheapest(next)
  }

  // No later match will charge a reading for the strokes that it has just let pass.
  end = taps.last() else return Matches()
  readings.sort_by(reading => reading.cost + cost_of_misses(reading.strokes_passed(end, strokes)))
  if layout.plan.soak_bars < leaning.fewest_bars { return readings[0].matches }
  with_far_leans(readings[0].matches, taps, strokes, layout.plan.time_of(1))
}

// A stroke that leans by most of a gap looks like a miss with a stray beside it. If they're less
// than `reach` apart, and that stroke leans much the same in another bar, they're matched after
// all.
fn with_far_leans(matches: Matches, taps: [Int], strokes: [Stroke], reach: Int) -> Matches {
  var pairs = List<Match>()
  for i, pair in matches.pairs {
    pairs.push(pair)
    next = matches.pairs.get(i + 1) else Match { tap: taps.size, stroke: strokes.size }
    if next.tap == pair.tap + 1 or next.stroke == pair.stroke + 1 { continue }

    lean = lean_after(pair, taps, strokes) else continue
    is_habit = matches.pairs.any(
      other => other != pair
        and strokes[other.stroke].slot_in_bar == strokes[pair.stroke].slot_in_bar
        and lean_after(other, taps, strokes) is some(again)
        and 2 * (again - lean).abs() < lean.abs()
    )
    if is_habit and lean.abs() < reach {
      pairs.push(Match { tap: pair.tap + 1, stroke: pair.stroke + 1 })
    }
  }

  var all = Matches()
  for pair in pairs {
    if not all.add(pair) { panic("only free taps and strokes are added") }
  }

  all
}

// How much later the next tap is for the next stroke than this pair's tap is for its own.
fn lean_after(pair: Match, taps: [Int], strokes: [Stroke]) -> Int? {
  (tap, stroke) = (try taps.get(pair.tap + 1), try strokes.get(pair.stroke + 1))
  (tap - stroke.time) - (taps[pair.tap] - strokes[pair.stroke].time)
}

fn cost_of_misses(count: Int) -> F64 { miss_cost * F64(min(count, most_misses_charged)) }

fn Reading.offset_at(self, time: Int) -> F64 { @offset + @slope * F64(time - @as_of) }

fn Reading.expected(self, stroke: Stroke) -> F64 {
  F64(stroke.time) + @offset_at(stroke.time) + @leans[stroke.place]
}

// The tempo changes at the latest match, or as the band stops if that's later.
fn Reading.at_other_tempos(self, silence: Int) -> List<Reading> {
  slope_changes.map(change => Reading {
    ..self,
    as_of: max(@as_of, silence),
    slope: @slope + change,
    cost: @cost + change_cost_per_slope * change.abs() + change_cost_per_roughness * @roughness,
  })
}

// The player kept their own pulse from the latest match, and came back in at `time`.
fn Reading.through_rest(
  self,
  time: Int,
  strokes: [Stroke],
  silence: Int,
  bar: Int,
) -> List<Reading> {
  from = max(@as_of, silence)

  // Over less than a bar, wobble would pass for a steep slope.
  average = @offset / F64(max(from - silence, bar))
  strokes[@next_stroke..].filter(stroke => stroke.time > from).filter_map(stroke => {
    slope = (F64(time - stroke.time) - @leans[stroke.place] - @offset) / F64(stroke.time - from)
    change = (slope - average).abs()
    if change > slope_doubt { return none }
    Reading { ..self, as_of: from, slope, cost: @cost + change_cost_per_slope * change }
  })
}

// How many free strokes this reading expects before `time`.
fn Reading.strokes_passed(self, time: Int, strokes: [Stroke]) -> Int {
  strokes[@next_stroke..].partition_point(stroke => @expected(stroke) < F64(time))
}

// The free strokes that this reading expects just before and just after `time`.
fn Reading.strokes_around(self, time: Int, strokes: [Stroke]) -> List<Size> {
  passed = @strokes_passed(time, strokes)
  [passed - 1, passed]
    .filter(step => 0 <= step < strokes.size - @next_stroke)
    .map(step => Size(@next_stroke + step))
}

fn Reading.after(self, pair: Match, time: Int, stroke: Stroke, gap: Int) -> Reading {
  var matches = @matches, leans = @leans, surprises = @surprises
  if not matches.add(pair) { panic("only free strokes are tried") }
  surprise = F64(time) - @expected(stroke)
  span = max(F64(stroke.time - @as_of), shortest_span_ms)

  // A stroke mustn't lean so far that it could stand in for its neighbor.
  furthest = F64(gap) / 3.0
  leans[stroke.place] = (leans[stroke.place] + lean_gain * surprise).clamp(-furthest, furthest)

  variance = ((surprise - surprises[stroke.slot_in_bar]) / F64(gap)).powi(2) / 2.0
  surprises[stroke.slot_in_bar] = surprise

  Reading {
    matches,
    next_stroke: pair.stroke + 1,
    as_of: stroke.time,
    offset: @offset_at(stroke.time) + offset_gain * surprise,
    slope: (@slope + slope_gain * surprise / span).clamp(-steepest_slope, steepest_slope),
    leans,
    surprises,
    roughness: @roughness + roughness_gain * (variance - @roughness),
    cost: @cost + (surprise / F64(gap)).powi(2) + cost_of_misses(pair.stroke - @next_stroke),
  }
}

// Readings that end on the same match, at the same tempo, have much the same future.
fn Reading.is_like(self, other: Reading) -> Bool {
  @matches.pairs.last() == other.matches.pairs.last() and (@slope - other.slope).abs() < same_slope
}

// Of the readings that are alike, only the best is kept.
fn cheapest(take readings: List<Reading>) -> List<Reading> {
  readings.sort_by(reading => reading.cost)
  var kept = List<Reading>()
  for reading in take readings {
    if kept.size == readings_kept { break }
    if not kept.any(other => other.is_like(reading)) { kept.push(reading) }
  }

  kept
}
