// The timetable of one round. Times are whole milliseconds from the first beep of the count-in.
import ./pattern { Pattern, slots_per_bar, slots_per_beat }

pub const slowest = 70
pub const fastest = 130

pub const ms_per_minute = 60_000

// Beats a minute.
pub type Tempo = Int where slowest <= it <= fastest
pub type SoakBars = Int where 2 <= it <= 16

// The machine counts in, plays, falls silent, comes back and finishes.
pub table Phase | title: Str {
  fill          | "Fill"
  wash          | "Wash"
  soak          | "Soak"
  spin          | "Spin"
  done          | "Done"
}

pub data Plan { pattern: Pattern, tempo: Tempo, soak_bars: SoakBars }

pub fn Plan.bars_in(self, phase: Phase) -> Int {
  match phase {
    :fill => 1
    :wash => 4
    :soak => @soak_bars
    :spin => 2
    :done => 0
  }
}

pub fn Plan.first_slot(self, phase: Phase) -> Int {
  slots_per_bar * Phase.all[..Int(phase)].sum(earlier => @bars_in(earlier))
}

// Each time is rounded by itself, so that rounding never builds up into drift.
pub fn Plan.time_of(self, slot: Int) -> Int { slot * ms_per_minute / (@tempo * slots_per_beat) }

pub fn Plan.start_of(self, phase: Phase) -> Int { @time_of(@first_slot(phase)) }

pub fn Plan.phase_at(self, time: Int) -> Phase {
  Phase.all.last_where(phase => @start_of(phase) <= time) else :fill
}

pub fn Plan.is_silent_at(self, time: Int) -> Bool { @start_of(:soak) <= time < @start_of(:spin) }

// The slots of the player's strokes, from the start of one phase to the start of another.
pub fn Plan.strokes(self, from: Phase, to: Phase) -> List<Int> {
  @pattern.slots(@first_slot(from), @first_slot(to))
}

// The shortest time from one stroke to the next.
pub fn Plan.gap(self) -> Int { @time_of(@pattern.shortest_gap()) }
