// The figures that are kept from past rounds.
import json { Json }
import ./pattern { Pattern }
import ./plan { SoakBars, Tempo }
import ./report { Report }
import ./steadiness { Marks }

pub const most_entries = 100

// `landing`, `lilt` and `wobble` are in milliseconds, and `lilt` is the round's strongest. Someone
// who stopped early has no landing.
pub data Entry {
  number: Size,
  pattern: Pattern,
  tempo: Tempo,
  soak_bars: SoakBars,
  landing: Int?,
  lilt: Int,
  wobble: Int,
  was_steady: Bool,
}

pub Entry is Json

// The newest entry comes first.
pub fn add(edit entries: List<Entry>, round: Report) {
  claim if round.is_off_the_socks() { identical(entries, old entries) }
  claim if not round.is_off_the_socks() { entries.size == min(old entries.size + 1, most_entries) }

  if not round.counts() { return }
  marks = Marks(round)
  entry = Entry {
    number: (entries.first()?.number else 0) + 1,
    pattern: round.plan.pattern,
    tempo: round.plan.tempo,
    soak_bars: round.plan.soak_bars,
    landing: round.landing()?.round().to_int_clamped(),
    lilt: (round.timing.strongest_lilt()?.lean else 0.0).round().to_int_clamped(),
    wobble: marks.wobble,
    was_steady: marks.is_steady(),
  }

  entries.insert(0, entry)
  entries.truncate(min(entries.size, most_entries))
}
