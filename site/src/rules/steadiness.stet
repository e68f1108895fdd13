// Decides whether a round was steady. Lilt is a matter of style, so it isn't judged.
import ./report { Report, whole_ms }

pub const wobble_limit = 30
const strokes_per_slip = 8

// A round's figures, rounded as the page shows them, so that the verdict agrees with what's read.
// A slip is a missed stroke or a stray tap.
pub data Marks { drift: Int, drift_limit: Int, wobble: Int, slips: Int, strokes: Int }

// The limit on drift is one slot however long the silence is, which makes long silences hard.
pub fn Marks.new(report: Report) -> Marks {
  Marks {
    drift: whole_ms(report.furthest()),
    drift_limit: report.plan.time_of(1),
    wobble: whole_ms(report.timing.wobble),
    slips: report.missed.size + report.strays.size,
    strokes: report.strokes_due(),
  }
}

pub fn Marks.slip_limit(self) -> Int { @strokes / strokes_per_slip }

pub fn Marks.stayed_close(self) -> Bool { @drift <= @drift_limit }
pub fn Marks.was_even(self) -> Bool { @wobble <= wobble_limit }
pub fn Marks.kept_going(self) -> Bool { @slips <= @slip_limit() }

pub fn Marks.is_steady(self) -> Bool { @stayed_close() and @was_even() and @kept_going() }
