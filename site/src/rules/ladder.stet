// How long the silence has grown for each pattern.
import json { Json }
import ./pattern { Pattern }
import ./plan { Plan, SoakBars }
import ./report { Report }
import ./steadiness { Marks }

pub const longest_soak = 16
pub const soak_lengths: [SoakBars] = [2, 3, 4, 6, 8, 12, longest_soak]

// A position in `soak_lengths`.
pub type Rung = Int where 0 <= it < soak_lengths.size

// Other files can't write `rungs`, so only `record` and `shorten` ever change a silence.
pub type Ladder { rungs: Map<Pattern, Rung> = Map() }
pub Ladder is Json

pub fn Ladder.new() -> Ladder { Ladder {} }

fn Ladder.rung(self, pattern: Pattern) -> Rung { @rungs.get(pattern) else 0 }

pub fn Ladder.bars(self, pattern: Pattern) -> SoakBars { soak_lengths[@rung(pattern)] }

// It takes a report, and not its figures, since a report can only come from taps.
pub fn Ladder.record(edit self, round: Report) {
  claim every pattern: Pattern {
    (@bars(pattern) > old @bars(pattern))
      == (Marks(round).is_steady()
        and not round.is_off_the_socks()
        and pattern == round.plan.pattern
        and old @bars(pattern) == round.plan.soak_bars
        and round.plan.soak_bars < longest_soak)
  }

  // A round never shortens a silence, or lengthens one by more than a step.
  claim every pattern: Pattern { 0 <= @rung(pattern) - old @rung(pattern) <= 1 }

  // Going back to a shorter silence, or on to a longer one, leaves everything that was earned.
  claim if round.plan.soak_bars != old @bars(round.plan.pattern) { identical(self, old self) }

  if round.counts() { @climb(round.plan, Marks(round)) }
}

// The ladder may have moved in another tab while `played` was going on. A round only counts for the
// length that it was played at.
fn Ladder.climb(edit self, played: Plan, marks: Marks) {
  claim every pattern: Pattern {
    (@bars(pattern) > old @bars(pattern))
      == (marks.is_steady()
        and pattern == played.pattern
        and old @bars(pattern) == played.soak_bars
        and played.soak_bars < longest_soak)
  }

  claim every pattern: Pattern { 0 <= @rung(pattern) - old @rung(pattern) <= 1 }

  // Nobody who was struggling is given a longer silence.
  claim if marks.drift > marks.drift_limit
      or marks.wobble > 30
      or marks.has_stopped_early
      or 8 * marks.slips > marks.strokes >= 0 {
    identical(self, old self)
  }

  next = Rung.of(@rung(played.pattern) + 1) else return
  if marks.is_steady() and @bars(played.pattern) == played.soak_bars {
    @rungs[played.pattern] = next
  }
}

pub fn Ladder.shorten(edit self, chosen: Pattern) {
  claim @bars(chosen) < old @bars(chosen) or @bars(chosen) == 2
  claim every pattern: Pattern { pattern == chosen or @bars(pattern) == old @bars(pattern) }

  @rungs[chosen] = max(0, @rung(chosen) - 1)
}
