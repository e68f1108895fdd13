// Decides whether a round was steady. Lilt is a matter of style, so it isn't judged.
import ./plan { Plan, due_grows }
import ./report { Report, analyze, whole_ms }
import ./tally

part proofs/steadiness

pub const wobble_limit = 30
const strokes_per_mistake = 8

// A round's figures, rounded as the page shows them, so that the verdict agrees with what's read.
// A mistake is a missed stroke or a stray tap.
pub data Marks {
  drift: Int,
  drift_limit: Int,
  wobble: Int,
  mistakes: Int,
  strokes: Int,
  has_stopped_early: Bool = false,
}

// The limit on drift is one slot however long the silence is, which makes long silences hard.
pub fn Marks.new(report: Report) -> Marks {
  // No tap's drift goes unjudged.
  claim if result.stayed_close() {
    every split in report.timing.splits { split.drift.abs() <= F64(report.plan.time_of(1)) + 1.0 }
  }

  claim if result.was_even() { report.timing.wobble <= 31.0 }

  proof rounding_is_close(report.furthest(), report.plan.time_of(1))
  Marks {
    drift: judged_drift(report),
    drift_limit: report.plan.time_of(1),
    wobble: whole_ms(report.timing.wobble),
    mistakes: report.missed.size + report.strays.size,
    strokes: report.strokes_due(),
    has_stopped_early: report.has_stopped_early,
  }
}

// The curve can smooth away a rush that looks like a fumble, so the taps can overrule it.
fn judged_drift(report: Report) -> Int {
  claim result >= whole_ms(report.furthest())

  (drawn, tapped) = (whole_ms(report.furthest()), furthest_tapped(report))
  if drawn <= report.plan.time_of(1) < tapped { tapped } else { drawn }
}

// How far out the last tap was, or any two in a row on the same side, with the lilt taken out.
fn furthest_tapped(report: Report) -> Int {
  spec count = report.timing.splits.size
  claim count == 0 or lateness(report, count - 1).abs() <= result
  claim every i in 1..count {
    both_out(lateness(report, i - 1), lateness(report, i)) <= result
  }

  var furthest = 0, previous = 0
  for tap, hit in report.hits.filter(hit => report.plan.is_in_soak(hit.slot)) {
    invariant previous == if tap == 0 { 0 } else { lateness(report, tap - 1) }
    invariant every i in 1..tap {
      both_out(lateness(report, i - 1), lateness(report, i)) <= furthest
    }

    late = hit.error - whole_ms(report.timing.splits[tap].lilt)
    furthest = max(furthest, both_out(previous, late))
    previous = late
  }

  max(furthest, previous.abs())
}

// How far two taps are both out, if they're on the same side.
fn both_out(a: Int, b: Int) -> Int {
  if a > 0 and b > 0 { min(a, b) } else if a < 0 and b < 0 { min(-a, -b) } else { 0 }
}

pub fn Marks.mistake_limit(self) -> Int { @strokes / strokes_per_mistake }

pub fn Marks.stayed_close(self) -> Bool { @drift <= @drift_limit }
pub fn Marks.was_even(self) -> Bool { @wobble <= wobble_limit }
pub fn Marks.kept_going(self) -> Bool { @mistakes <= @mistake_limit() }

pub fn Marks.is_steady(self) -> Bool {
  @stayed_close() and @was_even() and @kept_going() and not @has_stopped_early
}

// In terms of the taps themselves: a steady round has at most one untapped stroke or unmatched tap
// for every eight strokes of its silence. Only a stroke in the last eighth note can be excused.
pub proof fn steady_round_was_played(plan: Plan, taps: [Int], known_delay: Int) {
  claim if analyze(plan, taps, known_delay) returns :measured(round)
      and Marks(round) returns marks
      and marks.is_steady() {
    8 * (untapped_strokes(round).size + unmatched_taps(round, taps)) <= silent_strokes(plan).size
  }

  if analyze(plan, taps, known_delay) returns :measured(round)
      and Marks(round) returns marks
      and marks.is_steady() {
    untapped_are_missed(round)
    due_are_strokes(round)
  }
}

// Nobody who had stopped playing is steady: some tap fell in the silence's last bar.
pub proof fn steady_round_was_finished(plan: Plan, taps: [Int], known_delay: Int) {
  claim if analyze(plan, taps, known_delay) returns :measured(round)
      and Marks(round) returns marks
      and marks.is_steady() {
    any tap in taps { plan.is_in_last_bar(tap - round.delay) }
  }
}

// Whatever curve is drawn through the taps, the drift is only within its limit if the last one is
// within a sixteenth of its stroke, and no two in a row are further than that on the same side.
pub proof fn close_round_was_tapped_close(round: Report) {
  spec sixteenth = round.plan.due(1)
  spec last = round.timing.splits.size - 1
  claim if Marks(round) returns marks and marks.stayed_close() {
    (last < 0 or lateness(round, last).abs() <= sixteenth) and every i in 0..last {
      not (lateness(round, i) > sixteenth and lateness(round, i + 1) > sixteenth)
        and not (lateness(round, i) < -sixteenth and lateness(round, i + 1) < -sixteenth)
    }
  }
}

// How late the silence's matched tap number `i` was, with the delay and the lilt taken out.
spec fn lateness(round: Report, i: Int) -> Int {
  alone = round.hits.filter(hit => round.plan.is_in_soak(hit.slot))
  alone[i].error - whole_ms(round.timing.splits[i].lilt)
}

spec fn silent_strokes(plan: Plan) -> [Int] {
  range_list(80, 80 + 16 * plan.soak_bars)
    .filter(slot => plan.pattern.grid()[slot.floor_mod(16)] == 'x')
}

spec fn untapped_strokes(report: Report) -> [Int] {
  silent_strokes(report.plan).filter(
    slot => slot < report.plan.first_slot(:spin) - 2
      and every hit in report.hits { hit.slot != slot }
  )
}

spec fn unmatched_taps(report: Report, taps: [Int]) -> Int {
  report.plan.in_silence(taps.map(tap => tap - report.delay)).size - report.silent_hits().size
}
