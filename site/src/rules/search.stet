// Matches untidy playing, which has stray taps, stumbles or a heavy swing. One odd tap can be read
// in several ways, so this keeps several readings going, and lets the later taps decide.
import ./matches { Match, Matches }
import ./pattern { slots_per_bar }
import ./plan { Plan }

const readings_kept = 16

// A tap that's a whole gap from where it was expected costs 1, and the cost goes by the square.
const stray_cost = 0.25
const miss_cost = 0.15

// A long pause is one lapse, so it costs no more than this many misses.
const most_misses_charged = 3

// How much of each surprise goes into a reading's idea of the player's offset, of their tempo, and
// of their lean at that place. A lean that was learned any faster would pick up their wobble.
const offset_gain = 0.45
const slope_gain = 0.07
const lean_gain = 0.03
const steepest_slope = 0.25

// Strokes that are close together say little about tempo, so no span counts as shorter than this.
const shortest_span_ms = 500.0

// A player may set off at a new tempo as the band stops, sooner than those gains could follow. So
// each of these is tried, and costs as many gaps as it would gain or lose in `setting_off_ms`.
const new_slopes = [0.0, -0.1, 0.1, -0.2, 0.2]
const setting_off_ms = 600.0

// Slopes that are closer than this count as the same tempo.
const same_slope = 0.05

// Each stroke's place in the part's cycle, and the time when the band stops.
pub type Layout { places: List<Int>, silence: Int }

pub fn Layout.new(plan: Plan, slots: [Int]) -> Layout {
  Layout { places: slots.map(slot => plan.pattern.place(slot)), silence: plan.start_of(:soak) }
}

type Stroke { time: Int, place: Int }

// One account of the taps so far. The player's pulse was `offset` late at `as_of`, and gets `slope`
// later with each millisecond. They play each place late by its lean as well.
type Reading {
  matches: Matches = Matches(),
  next_stroke: Size = 0,
  as_of: Int = 0,
  offset: F64 = 0.0,
  slope: F64 = 0.0,
  leans: [F64; slots_per_bar] = [0.0; slots_per_bar],
  cost: F64 = 0.0,
}

pub fn likeliest(taps: [Int], stroke_times: [Int], gap: Int, layout: Layout) -> Matches {
  strokes = List.filled_by(stroke_times.size, i => Stroke {
    time: stroke_times[i],
    place: layout.places[i],
  })

  first_alone = taps.partition_point(time => time < layout.silence)
  var readings: List<Reading> = [Reading {}]
  for tap, time in taps {
    if tap == first_alone {
      readings = readings.flat_map(reading => reading.at_each_tempo(layout.silence, gap))
    }

    var next = List<Reading>()
    for reading in readings {
      next.push(Reading { ..reading, cost: reading.cost + stray_cost })
      for stroke in reading.strokes_around(time, strokes) {
        next.push(reading.after(Match { tap, stroke }, time, strokes[stroke], gap))
      }
    }

    readings = cheapest(next)
  }

  // No later match will charge a reading for the strokes that it has just let pass.
  end = taps.last() else return Matches()
  readings.sort_by(reading => reading.cost + cost_of_misses(reading.strokes_passed(end, strokes)))
  readings[0].matches
}

fn cost_of_misses(count: Int) -> F64 { miss_cost * F64(min(count, most_misses_charged)) }

fn Reading.offset_at(self, time: Int) -> F64 { @offset + @slope * F64(time - @as_of) }

fn Reading.expected(self, stroke: Stroke) -> F64 {
  F64(stroke.time) + @offset_at(stroke.time) + @leans[stroke.place]
}

fn Reading.at_each_tempo(self, from: Int, gap: Int) -> List<Reading> {
  new_slopes.map(change => Reading {
    ..self,
    as_of: from,
    slope: @slope + change,
    cost: @cost + change.abs() * setting_off_ms / F64(gap),
  })
}

// How many free strokes this reading expects before `time`.
fn Reading.strokes_passed(self, time: Int, strokes: [Stroke]) -> Int {
  strokes[@next_stroke..].partition_point(stroke => @expected(stroke) < F64(time))
}

// The free strokes that this reading expects just before and just after `time`.
fn Reading.strokes_around(self, time: Int, strokes: [Stroke]) -> List<Size> {
  passed = @strokes_passed(time, strokes)
  [passed - 1, passed]
    .filter(step => 0 <= step < strokes.size - @next_stroke)
    .map(step => Size(@next_stroke + step))
}

fn Reading.after(self, pair: Match, time: Int, stroke: Stroke, gap: Int) -> Reading {
  var matches = @matches, leans = @leans
  if not matches.add(pair) { panic("only free strokes are tried") }
  surprise = F64(time) - @expected(stroke)
  span = max(F64(stroke.time - @as_of), shortest_span_ms)

  // A stroke mustn't lean so far that it could stand in for its neighbor.
  furthest = F64(gap) / 3.0
  leans[stroke.place] = (leans[stroke.place] + lean_gain * surprise).clamp(-furthest, furthest)

  Reading {
    matches,
    next_stroke: pair.stroke + 1,
    as_of: stroke.time,
    offset: @offset_at(stroke.time) + offset_gain * surprise,
    slope: (@slope + slope_gain * surprise / span).clamp(-steepest_slope, steepest_slope),
    leans,
    cost: @cost + (surprise / F64(gap)).powi(2) + cost_of_misses(pair.stroke - @next_stroke),
  }
}

// Readings that end on the same match, at the same tempo, have much the same future.
fn Reading.is_like(self, other: Reading) -> Bool {
  @matches.pairs.last() == other.matches.pairs.last() and (@slope - other.slope).abs() < same_slope
}

// Of the readings that are alike, only the best is kept.
fn cheapest(take readings: List<Reading>) -> List<Reading> {
  readings.sort_by(reading => reading.cost)
  var kept = List<Reading>()
  for reading in take readings {
    if kept.size == readings_kept { break }
    if not kept.any(other => other.is_like(reading)) { kept.push(reading) }
  }

  kept
}
