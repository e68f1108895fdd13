// The strokes that a round's taps are matched to.
import ./matches { Match }
import ./pattern { slots_per_bar, slots_per_beat }
import ./plan { Plan }

// A pause of over a bar may hide a change of tempo. In a part that has rests of over a beat, so may
// one that lasts this many gaps.
const gaps_in_rest = 6

pub data Stroke { time: Int, place: Int, slot_in_bar: Int }

// `silence` is the time at which the band stops, and the other figures are lengths in milliseconds.
// No two strokes are closer than `gap`, and a pause of over `rest` may hide a change of tempo.
pub data Layout {
  plan: Plan,
  strokes: List<Stroke>,
  gap: Int,
  sixteenth: Int,
  bar: Int,
  rest: Int,
  silence: Int,
}

pub fn Layout.new(plan: Plan, slots: [Int]) -> Layout {
  claim result.gap == plan.gap() and result.strokes.size == slots.size
  claim every i, stroke in result.strokes { stroke.time == plan.due(slots[i]) }

  strokes = slots.map(slot => Stroke {
    time: plan.time_of(slot),
    place: plan.pattern.place(slot),
    slot_in_bar: slot % slots_per_bar,
  })

  (gap, bar) = (plan.gap(), plan.time_of(slots_per_bar))
  has_long_rests = plan.pattern.longest_gap() > slots_per_beat
  rest = if has_long_rests { min(bar, gaps_in_rest * gap) } else { bar }
  Layout {
    plan,
    strokes,
    gap,
    sixteenth: plan.time_of(1),
    bar,
    rest,
    silence: plan.start_of(:soak),
  }
}

pub fn Layout.times(self) -> List<Int> { @strokes.map(stroke => stroke.time) }

// How many milliseconds late a match's tap is for its stroke.
pub fn Layout.error(self, pair: Match, taps: [Int]) -> Int {
  taps[pair.tap] - @strokes[pair.stroke].time
}
