// The one simulated player, whom the other tests share. Slots count from the first beep of the
// count-in, just as they do in a plan and in a report.
import random
import ./pattern { Grid, Own, Pattern }
import ./plan { Phase, Plan, SoakBars, Tempo }
import ./report { Report }
import ./timing { Timing }

// The soak's first slot. One bar of count-in and four of wash come before it.
pub const soak_start = 80

// The first slot of one of the soak's bars, which count from 1.
pub fn soak_bar(number: Int) -> Int { soak_start + 16 * (number - 1) }

// How many slots have gone by since `from`, which is none until then.
pub fn since(from: Int, slot: Int) -> Int { max(0, slot - from) }

// When a tap arrived, and the slot of the stroke that it was meant for.
pub data Tap { slot: Int, time: Int }

// One round as it was played, on a device that has that `delay`.
pub data Playing { plan: Plan, delay: Int, taps: List<Tap> }

// Every stroke is tapped from the wash up to the start of `until`, `error(slot)` milliseconds late.
pub fn Playing.new(
  plan: Plan,
  error: fn(Int) -> Int,
  until: Phase = :spin,
  delay: Int = 50,
) -> Playing {
  taps = plan.strokes(:wash, until)
    .map(slot => Tap { slot, time: plan.time_of(slot) + error(slot) + delay })
  Playing { plan, delay, taps }
}

// The player stops when they hear the band return, wherever they've got to.
pub fn Playing.cut_off(self) -> Playing {
  Playing { ..self, taps: @taps.filter(tap => tap.time - @delay < @plan.start_of(:spin)) }
}

pub fn Playing.without(self, slots: [Int]) -> Playing {
  Playing { ..self, taps: @taps.filter(tap => not slots.has(tap.slot)) }
}

pub fn Playing.times(self) -> List<Int> { @taps.map(tap => tap.time).sorted() }

pub fn Playing.report(self, known_delay: Int = 50) -> Report {
  report_of(@plan, @times(), known_delay: known_delay)
}

pub fn report_of(plan: Plan, times: [Int], known_delay: Int = 50) -> Report {
  :measured(round) =
    report.analyze(plan, times, known_delay) else panic("the round couldn't be measured")
  round
}

// The usual round, which has 50 ms of delay and stops when the band returns.
pub fn report_by(plan: Plan, error: fn(Int) -> Int) -> Report {
  Playing(plan, error).cut_off().report()
}

// Each tap that a report matched, with the slot of the stroke that it was given.
pub fn matched(round: Report) -> List<Tap> {
  round.hits.map(hit => Tap {
    slot: hit.slot,
    time: round.plan.time_of(hit.slot) + hit.error + round.delay,
  })
}

// Each lilt's strokes, and how many whole milliseconds they lean by.
pub fn leans(timing: Timing) -> List<(List<Int>, F64)> {
  timing.lilts.map(lilt => (lilt.strokes, lilt.lean.round()))
}

// The commonest habits, all in milliseconds. In the silence, the player loses `slope` in each slot.
// `swing` holds back every "&", with `extra_swing` on top in the silence, and `wobble` is added to
// the silence's strokes in turn. The stroke at `leaning_slot` of every bar is `lean` late.
pub data Player {
  delay: Int = 0,
  slope: Int = 0,
  swing: Int = 0,
  extra_swing: Int = 0,
  leaning_slot: Int = 0,
  lean: Int = 0,
  wobble: List<Int> = [0],
  missed_slots: List<Int> = [],
  strays: List<Int> = [],
}

pub fn Player.taps(self, plan: Plan) -> List<Int> {
  playing = Playing(plan, slot => @error(plan, slot), delay: @delay).without(@missed_slots)
  (playing.times() + @strays.map(time => time + @delay)).sorted()
}

fn Player.error(self, plan: Plan, slot: Int) -> Int {
  is_alone = slot >= soak_start
  wobble = if is_alone { in_turn(plan, @wobble, slot) } else { 0 }
  swing = if is_alone { @swing + @extra_swing } else { @swing }
  lean = if slot % 16 == @leaning_slot { @lean } else { 0 }
  @slope * since(soak_start, slot) + wobble + lean + (if slot % 4 == 2 { swing } else { 0 })
}

pub fn Player.report(self, plan: Plan) -> Report { report_of(plan, @taps(plan)) }

// One tap's error, if from the start of a phase the strokes are late by each of `errors` in turn.
pub fn in_turn(plan: Plan, errors: [Int], slot: Int, from: Phase = :wash) -> Int {
  if slot < plan.first_slot(from) { return 0 }
  errors[plan.pattern.slots(plan.first_slot(from), slot).size % errors.size]
}

// One tap's error, if from the slot `from` on the player's time runs `permille` slow.
pub fn drifting(plan: Plan, permille: Int, slot: Int, from: Int = soak_start) -> Int {
  max(0, plan.time_of(slot) - plan.time_of(from)) * permille / 1000
}

// One tap's error, for a player whose wobble is normally distributed.
pub fn scattered(edit rng: random.Rng, wobble: Int) -> Int {
  (F64(wobble) * rng.normal()).round().to_int_clamped()
}

// As with people, this player's tempo wanders in the silence, and their hand adds noise on top.
pub fn wandering(plan: Plan, seed: Int) -> Playing {
  var rng = random.new(seed), offset = 70.0, slope = 0.0, last_slot = 0
  Playing(plan, slot => {
    if slot >= soak_start {
      slope += 0.7 * rng.normal()
      offset += slope * F64(slot - last_slot) + 8.0 * rng.normal()
    }

    last_slot = slot
    (offset + 15.0 * rng.normal()).to_int_clamped()
  }, delay: 0)
}

// The least and the greatest delay that a part is read right under, as README.md gives them.
pub fn delay_range(plan: Plan, known_delay: Int) -> (Int, Int) {
  sixteenth = 15_000 / plan.tempo
  if plan.pattern == :eighths {
    return (known_delay - sixteenth, known_delay + sixteenth - 1)
  }

  (-sixteenth, 3 * sixteenth - 1)
}

// For drawing one of the five programs.
pub type Preset = Pattern where it is not :own(_)
pub type PresetPlan = Plan where it.pattern is not :own(_)

pub const son_clave = "x..x..x...x.x..."

pub fn own(grid: Str) -> Pattern {
  :own(Own { id: 1, edition: 1, name: "Mine", grid: Grid(grid) })
}

// For drawing any rhythm that can be saved. A drawn Plan would seldom have one.
pub data OwnPlan { socks: [Bool; 16], tempo: Tempo, soak_bars: SoakBars }

// Socks are added until there are four, with none more than eight slots from the next.
pub fn OwnPlan.plan(self) -> Plan {
  var socks = @socks
  for slot in [3, 10, 5, 15] {
    if socks.count(it => it) < 4 { socks[slot] = true }
  }

  for slot in 0..16 {
    if List.filled_by(8, i => socks[(slot + i) % 16]).all(it => not it) {
      socks[(slot + 7) % 16] = true
    }
  }

  grid = socks.map(it => if it { "x" } else { "." }).join("")
  Plan { pattern: own(grid), tempo: @tempo, soak_bars: @soak_bars }
}
