// The figures that are kept from past rounds.
import json { Json }
import ./ladder { Ladder }
import ./pattern { Pattern }
import ./plan { Plan, SoakBars, Tempo }
import ./rack { Rack }
import ./report { Report }
import ./standing
import ./steadiness { Marks }

pub const most_entries = 100

// `landing`, `lilt` and `wobble` are in milliseconds, and `lilt` is the round's strongest. Someone
// who stopped early has no landing.
pub data Entry {
  number: Size,
  pattern: Pattern,
  tempo: Tempo,
  soak_bars: SoakBars,
  landing: Int?,
  lilt: Int,
  wobble: Int,
  was_steady: Bool,
}

pub Entry is Json

// The round that would repeat an entry, or why there can't be one.
pub type Repeat = ready(Plan) | deleted | other_socks | unearned

// A program is known by its id, and is played as it stands today, under any new name.
pub fn Entry.repeat(self, programs: Rack, soaks: Ladder) -> Repeat {
  claim match @pattern {
    :own(logged) => match programs.find(logged.id) {
      none => result == :deleted
      some(today) if today.grid != logged.grid => result == :other_socks
      some(_) if programs.bars(logged.id) is some(bars) and bars < @soak_bars => result == :unearned
      some(today) => result is :ready(plan) and plan.pattern == :own(today)
    }
    _ if soaks.bars(@pattern) < @soak_bars => result == :unearned
    else => result is :ready(plan) and plan.pattern == @pattern
  }

  // Nobody is given a different round to compare with the old one.
  claim if result is :ready(plan) {
    plan.pattern.grid() == @pattern.grid() and plan.tempo == @tempo and plan.soak_bars == @soak_bars
  }

  // Nor a silence that they haven't earned.
  claim if result is :ready(plan) {
    match plan.pattern {
      :own(own) => programs.bars(own.id) is some(bars) and plan.soak_bars <= bars
      else => plan.soak_bars <= soaks.bars(plan.pattern)
    }
  }

  today = standing.of(@pattern, programs, soaks) else return :deleted
  if today.pattern.grid() != @pattern.grid() { return :other_socks }
  if @soak_bars > today.soak_bars { return :unearned }
  :ready(Plan { pattern: today.pattern, tempo: @tempo, soak_bars: @soak_bars })
}

// The newest entry comes first. If the round repeats an entry, a full log drops another instead.
pub fn add(edit entries: List<Entry>, round: Report, repeated: Entry? = none) {
  claim if round.is_off_the_socks() { identical(entries, old entries) }
  claim if not round.is_off_the_socks() { entries.size == min(old entries.size + 1, most_entries) }

  // No entry is ever rewritten, and the one that was played again is still there to compare with.
  claim every i in 1..entries.size { (old entries).has(entries[i]) }
  claim if repeated is some(pressed) and (old entries).has(pressed) { entries.has(pressed) }

  if not round.counts() { return }
  marks = Marks(round)
  entry = Entry {
    number: (entries.first()?.number else 0) + 1,
    pattern: round.plan.pattern,
    tempo: round.plan.tempo,
    soak_bars: round.plan.soak_bars,
    landing: round.landing()?.round().to_int_clamped(),
    lilt: (round.timing.strongest_lilt()?.lean else 0.0).round().to_int_clamped(),
    wobble: marks.wobble,
    was_steady: marks.is_steady(),
  }

  entries.insert(0, entry)
  if entries.size <= most_entries { return }
  if repeated is some(pressed) and entries[most_entries - 1..].has(pressed) {
    entries[most_entries - 1] = pressed
  }

  entries.truncate(most_entries)
}
