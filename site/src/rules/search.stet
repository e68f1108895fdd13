// Matches untidy playing, which has stray taps, stumbles or a heavy swing. One odd tap can be read
// in several ways, so this keeps several readings going, and lets the later taps decide.
import ./matches { Match, Matches }

const readings_kept = 12

// A tap that's a whole gap from where it was expected costs 1, and the cost goes by the square.
const stray_cost = 0.25
const miss_cost = 0.15

// A long pause is one lapse, so it costs no more than this many misses.
const most_misses_charged = 3

// How much of each surprise goes into a reading's idea of the player's offset, and of their tempo.
const offset_gain = 0.45
const slope_gain = 0.07
const steepest_slope = 0.25

// Strokes that are close together say little about tempo, so no span counts as shorter than this.
const shortest_span_ms = 500.0

// One account of the taps so far. The player was `offset` late for the stroke at `stroke_time`, and
// gets `slope` later with each millisecond.
type Reading {
  matches: Matches = Matches(),
  next_stroke: Size = 0,
  stroke_time: Int = 0,
  offset: F64 = 0.0,
  slope: F64 = 0.0,
  cost: F64 = 0.0,
}

pub fn likeliest(taps: [Int], strokes: [Int], gap: Int) -> Matches {
  var readings: List<Reading> = [Reading {}]
  for tap, time in taps {
    var next = List<Reading>()
    for reading in readings {
      next.push(Reading { ..reading, cost: reading.cost + stray_cost })
      for stroke in reading.strokes_around(time, strokes) {
        next.push(reading.after(Match { tap, stroke }, time, strokes[stroke], gap))
      }
    }

    readings = cheapest(next)
  }

  // No later match will charge a reading for the strokes that it has just let pass.
  end = taps.last() else return Matches()
  readings.sort_by(reading => reading.cost + cost_of_misses(reading.strokes_passed(end, strokes)))
  readings[0].matches
}

fn cost_of_misses(count: Int) -> F64 { miss_cost * F64(min(count, most_misses_charged)) }

fn Reading.expected(self, stroke_time: Int) -> F64 {
  F64(stroke_time) + @offset + @slope * F64(stroke_time - @stroke_time)
}

// How many free strokes this reading expects before `time`.
fn Reading.strokes_passed(self, time: Int, strokes: [Int]) -> Int {
  strokes[@next_stroke..].partition_point(due => @expected(due) < F64(time))
}

// The free strokes that this reading expects just before and just after `time`.
fn Reading.strokes_around(self, time: Int, strokes: [Int]) -> List<Size> {
  passed = @strokes_passed(time, strokes)
  [passed - 1, passed]
    .filter(step => 0 <= step < strokes.size - @next_stroke)
    .map(step => Size(@next_stroke + step))
}

fn Reading.after(self, pair: Match, time: Int, stroke_time: Int, gap: Int) -> Reading {
  var matches = @matches
  if not matches.add(pair) { panic("only free strokes are tried") }
  surprise = F64(time) - @expected(stroke_time)
  span = max(F64(stroke_time - @stroke_time), shortest_span_ms)

  Reading {
    matches,
    next_stroke: pair.stroke + 1,
    stroke_time,
    offset: @expected(stroke_time) - F64(stroke_time) + offset_gain * surprise,
    slope: (@slope + slope_gain * surprise / span).clamp(-steepest_slope, steepest_slope),
    cost: @cost + (surprise / F64(gap)).powi(2) + cost_of_misses(pair.stroke - @next_stroke),
  }
}

// Readings that end on the same match have much the same future, so only the best of them is kept.
fn cheapest(take readings: List<Reading>) -> List<Reading> {
  readings.sort_by(reading => reading.cost)
  var kept = List<Reading>()
  for reading in take readings {
    is_new = kept.all(other => other.matches.pairs.last() != reading.matches.pairs.last())
    if is_new and kept.size < readings_kept { kept.push(reading) }
  }

  kept
}
