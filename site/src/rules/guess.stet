// A first guess at the device's delay, which lets matching begin. A guess that's a stroke out
// shifts every match, so it mustn't hang on whether one stroke was tapped.
import ./median { median }
import ./pattern { slots_per_beat }
import ./plan { Plan }

const wash_beats = 16

// People tap a little ahead of a band, but not by more than this.
pub fn shortest_delay(plan: Plan) -> Int { -plan.time_of(1) }

// The delays that are looked for, from `from` up to but not including `to`.
pub data Span { from: Int, to: Int }

pub fn Span.has(self, delay: Int) -> Bool { @from <= delay < @to }

// It's one beat long, since an even part sounds the same a beat later. Eighths sound the same after
// half of that, so theirs ends half a stroke beyond what's known of this device.
pub fn Span.new(plan: Plan, known_delay: Int) -> Span {
  beat = plan.time_of(slots_per_beat)
  to = if plan.pattern == :eighths {
    known_delay + plan.time_of(1)
  } else {
    shortest_delay(plan) + beat
  }

  Span { from: to - beat, to }
}

// The taps are in order. `known_delay` is what this device has shown before.
pub fn rough_delay(plan: Plan, taps: [Int], known_delay: Int) -> Int {
  span = Span(plan, known_delay)
  if not plan.pattern.is_even() { return best_overlay(plan, taps, span) }
  votes = votes_of(beats_of_wash(plan), taps, span)
  if votes.is_empty() { return known_delay }

  // Only the eighths' span starts sooner than that, and there it means a long delay.
  winner = median(votes)
  if winner < shortest_delay(plan) { winner + plan.time_of(slots_per_beat) } else { winner }
}

// When an even part's first stroke of each beat is due.
fn beats_of_wash(plan: Plan) -> List<Int> {
  first = plan.first_slot(:wash) + plan.pattern.anchor()
  List.filled_by(wash_beats, beat => plan.time_of(first + beat * slots_per_beat))
}

// Each beat votes for the delay of the last tap in its span. Among eighths that's the beat's own,
// however late the "&" before it was, and whether or not that was played.
fn votes_of(beats: [Int], taps: [Int], span: Span) -> List<Int> {
  var votes = List<Int>()
  for due in beats {
    if taps.last_where(tap => span.has(tap - due)) is some(last) { votes.push(last - due) }
  }

  votes
}

// An uneven part fits its taps in only one way, so this is the shift that best lays the wash's
// strokes on them.
fn best_overlay(plan: Plan, taps: [Int], span: Span) -> Int {
  strokes = plan.strokes(:wash, :soak).map(slot => plan.time_of(slot))
  reach = plan.gap() / 2
  List
      .filled_by(span.to - span.from, i => span.from + i)
      .min_by(delay => strokes.sum(due => distance_to_tap(taps, due + delay, reach).pow(2)))
    else panic("a span isn't empty")
}

fn distance_to_tap(taps: [Int], time: Int, reach: Int) -> Int {
  next = taps.partition_point(tap => tap < time)
  var distance = reach
  if next > 0 { distance = min(distance, time - taps[next - 1]) }
  if next < taps.size { distance = min(distance, taps[next] - time) }
  distance
}
