// How long a program's silence is, and when that changes. The rule is the same for every program.
// ladder.stet stores the soaks of the five, and rack.stet those of the player's own.
import ./plan { SoakBars }
import ./report { Report }
import ./steadiness { Marks }

pub const longest_soak = 16
pub const soak_lengths: [SoakBars] = [2, 3, 4, 6, 8, 12, longest_soak]

// A position in `soak_lengths`.
pub type Rung = Int where 0 <= it < soak_lengths.size

// Whether a round earns a longer soak for a program whose own is `bars` long. The two can differ if
// the round came from the log, or if another tab changed the soak meanwhile.
//
// It takes a report, and not its figures, since a report can only come from taps.
pub fn is_earned(round: Report, bars: Int) -> Bool {
  // Nobody who was struggling is given a longer silence.
  claim if Marks(round) returns marks
      and (marks.drift > marks.drift_limit
        or marks.wobble > 30
        or marks.has_stopped_early
        or 8 * marks.mistakes > marks.strokes >= 0) {
    not result
  }

  round.plan.soak_bars == bars and round.counts() and Marks(round).is_steady()
}

// The rung that a round climbs to, or none if the soak stays as it is.
pub fn grown(rung: Rung, round: Report) -> Rung? {
  if not is_earned(round, soak_lengths[rung]) { return none }
  Rung.of(rung + 1)
}

pub fn shortened(rung: Rung) -> Rung { max(0, rung - 1) }
