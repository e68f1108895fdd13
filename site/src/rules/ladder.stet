// How long the silence has grown for each of the five programs.
import json { Json }
import ./pattern { Pattern }
import ./plan { SoakBars }
import ./report { Report }
import ./soak { Rung, longest_soak, soak_lengths }
import ./steadiness { Marks }

// Other files can't write `rungs`, so only `record` and `shorten` ever change a silence.
pub type Ladder { rungs: Map<Pattern, Rung> = Map() }
pub Ladder is Json

pub fn Ladder.new() -> Ladder { Ladder {} }

fn Ladder.rung(self, pattern: Pattern) -> Rung { @rungs.get(pattern) else 0 }

pub fn Ladder.bars(self, pattern: Pattern) -> SoakBars { soak_lengths[@rung(pattern)] }

pub fn Ladder.record(edit self, round: Report) {
  claim every pattern: Pattern {
    (@bars(pattern) > old @bars(pattern))
      == (Marks(round).is_steady()
        and not round.is_off_the_socks()
        and pattern == round.plan.pattern
        and old @bars(pattern) == round.plan.soak_bars
        and round.plan.soak_bars < longest_soak)
  }

  // A round never shortens a silence, or lengthens one by more than a step.
  claim every pattern: Pattern { 0 <= @rung(pattern) - old @rung(pattern) <= 1 }

  // Going back to a shorter silence, or on to a longer one, leaves everything that was earned.
  claim if round.plan.soak_bars != old @bars(round.plan.pattern) { identical(self, old self) }

  // So does any other round that earns nothing.
  claim if not soak.is_earned(round, old @bars(round.plan.pattern)) { identical(self, old self) }

  played = round.plan.pattern
  if soak.grown(@rung(played), round) is some(next) { @rungs[played] = next }
}

pub fn Ladder.shorten(edit self, chosen: Pattern) {
  claim @bars(chosen) < old @bars(chosen) or @bars(chosen) == 2
  claim every pattern: Pattern { pattern == chosen or @bars(pattern) == old @bars(pattern) }

  @rungs[chosen] = soak.shortened(@rung(chosen))
}
