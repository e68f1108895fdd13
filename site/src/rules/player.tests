// A player with exactly known habits, whom the other tests share.
import random
import ./pattern { Grid, Own, Pattern }
import ./plan { Plan, SoakBars, Tempo }
import ./report { Report }

// All in milliseconds. In the silence, the player loses `slope` in each slot. `swing` holds back
// every "&", with `extra_swing` on top in the silence, and `wobble` is added to the silence's
// strokes in turn. The stroke at `leaning_slot` of every bar is `lean` late.
pub data Player {
  delay: Int = 0,
  slope: Int = 0,
  swing: Int = 0,
  extra_swing: Int = 0,
  leaning_slot: Int = 0,
  lean: Int = 0,
  wobble: List<Int> = [0],
  missed_slots: List<Int> = [],
  strays: List<Int> = [],
}

pub fn Player.taps(self, plan: Plan) -> List<Int> {
  var taps = @strays.map(time => time + @delay)
  for i, slot in plan.strokes(:wash, :spin) {
    if @missed_slots.has(slot) { continue }
    silent_slots = slot - plan.first_slot(:soak)
    drift = if silent_slots < 0 { 0 } else { @slope * silent_slots + @wobble[i % @wobble.size] }
    swing = if silent_slots < 0 { @swing } else { @swing + @extra_swing }
    lilt = if slot % 4 == 2 { swing } else { 0 }
    lean = if slot % 16 == @leaning_slot { @lean } else { 0 }
    taps.push(plan.time_of(slot) + @delay + drift + lilt + lean)
  }

  taps.sorted()
}

pub fn report_of(plan: Plan, taps: [Int]) -> Report {
  :measured(measured) = report.analyze(plan, taps) else panic("the round couldn't be measured")
  measured
}

pub fn Player.report(self, plan: Plan) -> Report { report_of(plan, @taps(plan)) }

// The taps of someone with 50 ms of delay, who stops when the band returns. Each is `error(slot)`
// late, where slots count from the start of the soak, so the wash's are negative.
pub fn taps_by(plan: Plan, error: fn(Int) -> Int) -> List<Int> {
  times = plan.strokes(:wash, :spin).map(slot => plan.time_of(slot) + error(slot - 80))
  times.filter(time => time < plan.start_of(:spin)).map(time => time + 50).sorted()
}

pub fn report_by(plan: Plan, error: fn(Int) -> Int) -> Report {
  report_of(plan, taps_by(plan, error))
}

// One tap's error, for a player whose wobble is normally distributed.
pub fn scattered(edit rng: random.Rng, wobble: Int) -> Int {
  (F64(wobble) * rng.normal()).round().to_int_clamped()
}

// For drawing one of the five programs.
pub type Preset = Pattern where it is not :own(_)
pub type PresetPlan = Plan where it.pattern is not :own(_)

pub const son_clave = "x..x..x...x.x..."

pub fn own(grid: Str) -> Pattern {
  :own(Own { id: 1, edition: 1, name: "Mine", grid: Grid(grid) })
}

// For drawing any rhythm that can be saved. A drawn Plan would seldom have one.
pub data OwnPlan { socks: [Bool; 16], tempo: Tempo, soak_bars: SoakBars }

// Socks are added until there are four, with none more than eight slots from the next.
pub fn OwnPlan.plan(self) -> Plan {
  var socks = @socks
  for slot in [3, 10, 5, 15] {
    if socks.count(it => it) < 4 { socks[slot] = true }
  }

  for slot in 0..16 {
    if List.filled_by(8, i => socks[(slot + i) % 16]).all(it => not it) {
      socks[(slot + 7) % 16] = true
    }
  }

  grid = socks.map(it => if it { "x" } else { "." }).join("")
  Plan { pattern: own(grid), tempo: @tempo, soak_bars: @soak_bars }
}
