// A player with exactly known habits, whom the other tests share.
import ./plan { Plan }
import ./report { Report }

// All in milliseconds. In the silence, the player loses `slope` in each slot. `swing` holds back
// every "&", with `extra_swing` on top in the silence, and `wobble` is added to the silence's
// strokes in turn. The stroke at `leaning_slot` of every bar is `lean` late.
pub data Player {
  delay: Int = 0,
  slope: Int = 0,
  swing: Int = 0,
  extra_swing: Int = 0,
  leaning_slot: Int = 0,
  lean: Int = 0,
  wobble: List<Int> = [0],
  missed_slots: List<Int> = [],
  strays: List<Int> = [],
}

pub fn Player.taps(self, plan: Plan) -> List<Int> {
  var taps = @strays.map(time => time + @delay)
  for i, slot in plan.strokes(:wash, :spin) {
    if @missed_slots.has(slot) { continue }
    silent_slots = slot - plan.first_slot(:soak)
    drift = if silent_slots < 0 { 0 } else { @slope * silent_slots + @wobble[i % @wobble.size] }
    swing = if silent_slots < 0 { @swing } else { @swing + @extra_swing }
    lilt = if slot % 4 == 2 { swing } else { 0 }
    lean = if slot % 16 == @leaning_slot { @lean } else { 0 }
    taps.push(plan.time_of(slot) + @delay + drift + lilt + lean)
  }

  taps.sorted()
}

pub fn report_of(plan: Plan, taps: [Int]) -> Report {
  :measured(measured) = report.analyze(plan, taps) else panic("the round couldn't be measured")
  measured
}

pub fn Player.report(self, plan: Plan) -> Report { report_of(plan, @taps(plan)) }
