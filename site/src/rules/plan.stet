// The timetable of one round. Times are whole milliseconds from the first beep of the count-in.
import ./pattern { Pattern, slots_per_bar, slots_per_beat }

pub const slowest = 70
pub const fastest = 130

pub const ms_per_minute = 60_000

// Beats a minute.
pub type Tempo = Int where slowest <= it <= fastest
pub type SoakBars = Int where 2 <= it <= 16

// The machine counts in, plays, falls silent, comes back and finishes.
pub table Phase | title: Str {
  fill          | "Fill"
  wash          | "Wash"
  soak          | "Soak"
  spin          | "Spin"
  done          | "Done"
}

pub data Plan { pattern: Pattern, tempo: Tempo, soak_bars: SoakBars }

pub fn Plan.bars_in(self, phase: Phase) -> Int {
  match phase {
    :fill => 1
    :wash => 4
    :soak => @soak_bars
    :spin => 2
    :done => 0
  }
}

pub fn Plan.first_slot(self, phase: Phase) -> Int {
  claim result == match phase {
    :fill => 0
    :wash => 16
    :soak => 80
    :spin => 80 + 16 * @soak_bars
    :done => 112 + 16 * @soak_bars
  }

  slots_per_bar * Phase.all[..Int(phase)].sum(earlier => @bars_in(earlier))
}

// Each time is rounded by itself, so that rounding never builds up into drift.
pub fn Plan.time_of(self, slot: Int) -> Int {
  claim result == @due(slot)

  slot * ms_per_minute / (@tempo * slots_per_beat)
}

// A quarter of a minute has as many slots as a minute has beats.
pub spec fn Plan.due(self, slot: Int) -> Int {
  opaque
  15_000 * slot / @tempo
}

pub fn Plan.start_of(self, phase: Phase) -> Int { @time_of(@first_slot(phase)) }

pub fn Plan.phase_at(self, time: Int) -> Phase {
  Phase.all.last_where(phase => @start_of(phase) <= time) else :fill
}

pub fn Plan.is_in_soak(self, slot: Int) -> Bool { @first_slot(:soak) <= slot < @first_slot(:spin) }

pub spec fn Plan.in_silence(self, times: [Int]) -> [Int] {
  times.filter(time => @due(80) <= time < @due(80 + 16 * @soak_bars))
}

// Whether a time is in the silence's last bar.
pub spec fn Plan.is_in_last_bar(self, time: Int) -> Bool {
  @due(64 + 16 * @soak_bars) <= time < @due(80 + 16 * @soak_bars)
}

// The slots of the player's strokes, from the start of one phase to the start of another.
pub fn Plan.strokes(self, from: Phase, to: Phase) -> List<Int> {
  @pattern.slots(@first_slot(from), @first_slot(to))
}

// The shortest time from one stroke to the next.
pub fn Plan.gap(self) -> Int { @time_of(@pattern.shortest_gap()) }

pub proof fn due_grows(plan: Plan, from: Int, to: Int, apart: Int) {
  require 0 <= from, 0 <= apart <= to - from
  claim plan.due(to) - plan.due(from) >= plan.due(apart) >= 115 * apart
}
