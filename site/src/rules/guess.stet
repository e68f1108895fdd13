// A first guess at the device's delay, which lets matching begin. A guess that's a stroke out
// shifts every match, so it mustn't hang on whether one stroke was tapped.
import ./median { is_shifted, majority_wins, median, median_shifts }
import ./pattern { slots_per_beat }
import ./plan { Plan }

part proofs/guess

const wash_beats = 16

// People tap a little ahead of a band, but not by more than this.
pub fn shortest_delay(plan: Plan) -> Int { -plan.time_of(1) }

// The delays that are looked for, from `from` up to but not including `to`.
pub data Span { from: Int, to: Int }

pub fn Span.has(self, delay: Int) -> Bool { @from <= delay < @to }

// It's one beat long, since an even part sounds the same a beat later. Some sound the same sooner,
// so theirs ends half a stroke beyond what's known of this device.
pub fn Span.new(plan: Plan, known_delay: Int) -> Span {
  claim result.to == span_end(plan, known_delay)

  beat = plan.time_of(slots_per_beat)
  to = if plan.pattern.repeats_within_beat() {
    known_delay
      + if plan.pattern.shortest_gap() == 2 { plan.time_of(1) } else { plan.time_of(1) / 2 }
  } else {
    shortest_delay(plan) + beat
  }

  Span { from: to - beat, to }
}

// The taps are in order. `known_delay` is what this device has shown before.
pub fn rough_delay(plan: Plan, taps: [Int], known_delay: Int) -> Int {
  span = Span(plan, known_delay)
  if not plan.pattern.is_even() {
    return best_overlay(strokes_of_wash(plan), taps, plan.gap() / 2, span)
  }

  votes = votes_of(beats_of_wash(plan), taps, span)
  if votes.is_empty() { return known_delay }

  // In a part that repeats within a beat, the winner may be another stroke's tap. There are two
  // rules for that, and they give different answers, so they can't be joined.
  winner = median(votes)

  // One of the player's own is read by the delay that's nearest to the known one, however early
  // that is. So a winner that's a whole stroke short of the span's end came from the stroke before.
  if plan.pattern is :own(_) {
    return if winner < span.to - plan.gap() { winner + plan.gap() } else { winner }
  }

  // In the eighths, a heavy swing can leave the beat's own tap that far short. So a winner stands
  // unless it's earlier than anyone taps, and then it's the last beat's, under a long delay.
  if winner < shortest_delay(plan) { winner + plan.time_of(slots_per_beat) } else { winner }
}

// If nine of an even part's sixteen beats are clearly tapped, the guess is among their delays. It
// doesn't matter what's missed or added anywhere else, or how heavy the swing is.
pub proof fn guess_follows_the_beats(
  plan: Plan,
  taps: [Int],
  known_delay: Int,
  least: Int,
  most: Int,
) {
  require plan.pattern.is_even(), is_in_order(taps), rough_delay(plan, taps, known_delay) returns _
  require is_in_range(plan, known_delay, least, most)
  require beats_of_wash(plan)
      .count(due => is_clear(due, taps, least, most, span_end(plan, known_delay)))
    >= 9
  claim least <= rough_delay(plan, taps, known_delay) <= most

  clear_beats_vote(beats_of_wash(plan), taps, least, most, Span(plan, known_delay))
  majority_wins(votes_of(beats_of_wash(plan), taps, Span(plan, known_delay)), least, most)
}

// The range is from a sixteenth early to three late. For a part that repeats within a beat, it's
// half a stroke either side of the known delay.
pub spec fn is_in_range(plan: Plan, known_delay: Int, least: Int, most: Int) -> Bool {
  (to, is_own) = (span_end(plan, known_delay), plan.pattern is :own(_))
  most < to
    and if plan.pattern.repeats_within_beat() {
      to - plan.due(plan.pattern.shortest_gap()) <= least and (is_own or -plan.due(1) <= least)
    } else {
      -plan.due(1) <= least
    }
}

pub spec fn span_end(plan: Plan, known_delay: Int) -> Int {
  if not plan.pattern.repeats_within_beat() { return plan.due(4) - plan.due(1) }
  known_delay + if plan.pattern.shortest_gap() == 2 { plan.due(1) } else { plan.due(1) / 2 }
}

// The beat has a tap that's from `least` to `most` late, and no other follows before `limit`.
pub spec fn is_clear(due: Int, taps: [Int], least: Int, most: Int, limit: Int) -> Bool {
  any tap in taps { least <= tap - due <= most }
    and every tap in taps { not (most < tap - due < limit) }
}

// The ends of the span are where one stroke's delay can't be told from the next one's. This says
// that `extra` more delay, which turns `taps` into `delayed`, takes nothing across them.
pub spec fn stays_in_span(
  plan: Plan,
  taps: [Int],
  delayed: [Int],
  extra: Int,
  known_delay: Int,
) -> Bool {
  span = Span(plan, known_delay)
  extra >= 0
    and rough_delay(plan, taps, known_delay) + extra < span.to
    and if plan.pattern.is_even() {
      beats = beats_of_wash(plan)
      any due in beats {
        any tap in taps { span.from <= tap - due < span.to }
      } and nothing_crosses(beats, taps, extra, span)
    } else {
      rough_delay(plan, delayed, known_delay) - extra >= span.from
    }
}

spec fn nothing_crosses(beats: [Int], taps: [Int], extra: Int, span: Span) -> Bool {
  every due in beats {
    every tap in taps {
      (span.from <= tap - due < span.to) == (span.from <= tap + extra - due < span.to)
    }
  }
}

// When an even part's first stroke of each beat is due.
pub fn beats_of_wash(plan: Plan) -> List<Int> {
  first = plan.first_slot(:wash) + plan.pattern.anchor()
  List.filled_by(wash_beats, beat => plan.time_of(first + beat * slots_per_beat))
}

// Each beat votes for the delay of the last tap in its span. Among eighths that's the beat's own,
// however late the "&" before it was, and whether or not that was played.
fn votes_of(beats: [Int], taps: [Int], span: Span) -> List<Int> {
  claim result == exact_votes(beats, taps, span)

  var votes = List<Int>()
  for due in beats {
    if taps.last_where(tap => span.has(tap - due)) is some(last) { votes.push(last - due) }
  }

  votes
}

fn strokes_of_wash(plan: Plan) -> List<Int> {
  plan.strokes(:wash, :soak).map(slot => plan.time_of(slot))
}

// An uneven part fits its taps in only one way, so this is the shift that best lays the wash's
// strokes on them.
fn best_overlay(strokes: [Int], taps: [Int], reach: Int, span: Span) -> Int {
  claim if is_in_order(taps) { is_best_overlay(result, strokes, taps, reach, span) }
  require span.from < span.to

  var best = span.from, least = misfit(strokes, taps, reach, best)
  for delay in span.from + 1..span.to {
    invariant span.from <= best < delay
    invariant if is_in_order(taps) {
      least == exact_misfit(strokes, taps, reach, best) and every other in span.from..delay {
        exact_misfit(strokes, taps, reach, other) >= least + Int(other < best)
      }
    }

    cost = misfit(strokes, taps, reach, delay)
    if cost < least { (best, least) = (delay, cost) }
  }

  best
}

fn misfit(strokes: [Int], taps: [Int], reach: Int, delay: Int) -> Int {
  claim if is_in_order(taps) { result == exact_misfit(strokes, taps, reach, delay) }

  strokes.sum(due => {
    distance = distance_to_tap(taps, due + delay, reach)
    distance * distance
  })
}

fn distance_to_tap(taps: [Int], time: Int, reach: Int) -> Int {
  claim if is_in_order(taps) { result == exact_distance(taps, time, reach) }

  next = taps.partition_point(tap => tap < time)
  var distance = reach
  if next > 0 { distance = min(distance, time - taps[next - 1]) }
  if next < taps.size { distance = min(distance, taps[next] - time) }
  distance
}

pub spec fn is_in_order(taps: [Int]) -> Bool {
  every later in 0..taps.size {
    every earlier in 0..later { taps[earlier] <= taps[later] }
  }
}
