// Rounds of the player's own rhythms, from taps to report.
import random
import ./delay
import ./guess
import ./pattern
import ./plan { Plan, SoakBars }
import ./player { OwnPlan, Player, own, son_clave }
import ./report { Report, analyze }
import ./steadiness { Marks }

fn plan_of(grid: Str, soak_bars: SoakBars) -> Plan {
  Plan { pattern: own(grid), tempo: 100, soak_bars }
}

fn leans(round: Report) -> List<(List<Int>, F64)> {
  round.timing.lilts.map(lilt => (lilt.strokes, lilt.lean.round()))
}

test "a son clave that rushes, with one stroke left out" {
  round = Player { delay: 50, slope: -6, missed_slots: [102] }.report(plan_of(son_clave, 4))
  expect round.timing.trend == :rushing and round.tempo().to_fixed(1) == "104.2"
  expect round.landing()?.round() == -384.0 and round.missed == [102] and round.strays == []
  expect round.timing.lilts == [] and not Marks(round).is_steady()
}

test "a son clave's “&”s share a lilt, and from four bars one can have its own" {
  both = Player { delay: 50, swing: 40 }.report(plan_of(son_clave, 2))
  expect leans(both) == [([6, 10], 40.0)] and both.delay == 50
  expect both.furthest() < 2.0 and both.timing.wobble < 2.0

  one = Player { delay: 50, leaning_slot: 10, lean: 60 }.report(plan_of(son_clave, 4))
  expect leans(one) == [([10], 60.0)] and one.delay == 50
}

test "the delay is measured on the beat, or else at the first sock's place" {
  (grid, late, strokes, lean) = each(
    ("..x.x.x...x.x...", 50, [2, 6, 10].list(), 40.0),
    ("......x..x..x.x.", 50, [6, 14].list(), 40.0),
    (".x....x..x....x.", 50, [6, 14].list(), 40.0),
    ("......x..x...xx.", 90, [9, 13].list(), -40.0),
  )
  round = Player { delay: 50, swing: 40 }.report(plan_of(grid, 2))
  expect round.delay == late and leans(round) == [(strokes, lean)] and round.furthest() < 2.0
}

test "a sock on the bar's last sixteenth is missed like any other" {
  plan = plan_of(each("x...x...x....x.x", "..x..x..x...x..x"), 2)
  expect Player { delay: 50, missed_slots: [111] }.report(plan).missed == [111]
}

test "exact playing of any rhythm is steady, and its delay isn't one to save" (drawn: OwnPlan) {
  set_time_limit(120s)
  plan = drawn.plan()
  player = Player { delay: 60 }
  round = player.report(plan)
  expect round.delay == 60 and round.counts() and round.timing.lilts == []
  expect Marks(round) == Marks {
    drift: 0,
    drift_limit: plan.time_of(1),
    wobble: 0,
    slips: 0,
    strokes: plan.soak_bars * plan.pattern.grid().bytes.count(mark => mark == 'x'),
  }

  expect not delay.is_trusted(plan, player.taps(plan), 60)
}

test "no two strokes of any rhythm are closer than its gap, and some two are that close" (
  drawn: OwnPlan,
) {
  slots = drawn.plan().pattern.slots(0, 32)
  gaps = List.filled_by(slots.size - 1, i => slots[i + 1] - slots[i])
  expect gaps.min() == drawn.plan().pattern.shortest_gap()
}

const sixteenths = "xxxxxxxxxxxxxxxx"
const es_and_as = ".x.x.x.x.x.x.x.x"

fn judged(plan: Plan, taps: [Int], saved_delay: Int) -> Report {
  :measured(round) = analyze(plan, taps, saved_delay) else panic("the round was played")
  round
}

test "sixteen socks are read by the saved delay, and a son clave can be off them" {
  plan = plan_of(sixteenths, 2)
  round = judged(plan, Player { delay: 260, missed_slots: [16, 88] }.taps(plan), 250)
  expect round.delay == 260 and round.missed == [88] and round.counts()
  expect Marks(round) == Marks { drift: 0, drift_limit: 150, wobble: 0, slips: 1, strokes: 32 }

  clave = plan_of(son_clave, 2)
  expect not judged(clave, Player { delay: 50 }.taps(clave), 250).counts()
}

type SavedDelay = Int where -100 <= it <= 440
type Delay = Int where -100 <= it <= 440

test "a part that repeats within a beat is read by the nearest delay, whichever stroke is missed" (
  saved: SavedDelay,
  late: Delay,
  pick: u8,
) {
  for (grid, period) in [(sixteenths, 150), (es_and_as, 300)] {
    plan = plan_of(grid, 2)
    wash = plan.strokes(:wash, :soak)
    taps = plan.strokes(:wash, :done).map(slot => 150 * slot + late)
    for missed in [0, pick % wash.size] {
      round = judged(plan, taps[..missed].list() + taps[missed + 1..], saved)
      expect (round.delay - late) % period == 0 and 2 * (round.delay - saved).abs() <= period
      expect round.furthest() == 0.0 and round.strays == []

      // A reading that's a stroke out can move the wash's last stroke into the silence.
      left_out = wash[missed] + (late - round.delay) / 150
      expect round.missed == [left_out].filter(slot => slot >= 80)
    }
  }
}

test "in such a part, a swing that starts or stops with the soak isn't drift at any delay" {
  (grid, swung, most) = each((es_and_as, 3, 1.0), (sixteenths, 1, 15.0), (sixteenths, 2, 15.0))
  (plan, starts) = (plan_of(grid, 4), each(true, false))
  for late in 0..450 by 10 {
    taps = plan.strokes(:wash, :done).map(slot => {
      is_swung = slot % 4 == swung and (slot >= 80) == starts
      150 * slot + late + (if is_swung { 40 } else { 0 })
    })

    // The taps can't show whether the first three strokes of sixteen were the wash's or the soak's.
    expect judged(plan, taps, 50).furthest() < most
  }
}
