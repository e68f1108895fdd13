// Rounds of the player's own rhythms, from taps to report.
import random
import ./delay
import ./guess
import ./pattern
import ./plan { Plan, SoakBars }
import ./player { OwnPlan, Player, own, son_clave }
import ./report { Report, analyze }
import ./steadiness { Marks }

fn plan_of(grid: Str, soak_bars: SoakBars) -> Plan {
  Plan { pattern: own(grid), tempo: 100, soak_bars }
}

fn leans(round: Report) -> List<(List<Int>, F64)> {
  round.timing.lilts.map(lilt => (lilt.strokes, lilt.lean.round()))
}

test "a son clave that rushes, with one stroke left out" {
  round = Player { delay: 50, slope: -6, missed_slots: [102] }.report(plan_of(son_clave, 4))
  expect round.timing.trend == :rushing and round.tempo().to_fixed(1) == "104.2"
  expect round.landing()?.round() == -384.0 and round.missed == [102] and round.strays == []
  expect round.timing.lilts == [] and not Marks(round).is_steady()
}

test "a son clave's “&”s share a lilt, and from four bars one can have its own" {
  both = Player { delay: 50, swing: 40 }.report(plan_of(son_clave, 2))
  expect leans(both) == [([6, 10], 40.0)] and both.delay == 50
  expect both.furthest() < 2.0 and both.timing.wobble < 2.0

  one = Player { delay: 50, leaning_slot: 10, lean: 60 }.report(plan_of(son_clave, 4))
  expect leans(one) == [([10], 60.0)] and one.delay == 50
}

test "the delay is measured on the beat, or else at the first sock's place" {
  (grid, late, strokes, lean) = each(
    ("..x.x.x...x.x...", 50, [2, 6, 10].list(), 40.0),
    ("......x..x..x.x.", 50, [6, 14].list(), 40.0),
    (".x....x..x....x.", 50, [6, 14].list(), 40.0),
    ("......x..x...xx.", 90, [9, 13].list(), -40.0),
  )
  round = Player { delay: 50, swing: 40 }.report(plan_of(grid, 2))
  expect round.delay == late and leans(round) == [(strokes, lean)] and round.furthest() < 2.0
}

test "a sock on the bar's last sixteenth is missed like any other" {
  plan = plan_of(each("x...x...x....x.x", "..x..x..x...x..x"), 2)
  expect Player { delay: 50, missed_slots: [111] }.report(plan).missed == [111]
}

test "exact playing of any rhythm is steady, and its delay isn't one to save" (drawn: OwnPlan) {
  set_time_limit(120s)
  plan = drawn.plan()
  player = Player { delay: 60 }
  round = player.report(plan)
  expect round.delay == 60 and round.counts() and round.timing.lilts == []
  expect Marks(round) == Marks {
    drift: 0,
    drift_limit: plan.time_of(1),
    wobble: 0,
    slips: 0,
    strokes: plan.soak_bars * plan.pattern.grid().bytes.count(mark => mark == 'x'),
  }

  expect not delay.is_trusted(plan, player.taps(plan), 60)
}

test "no two strokes of any rhythm are closer than its gap, and some two are that close" (
  drawn: OwnPlan,
) {
  slots = drawn.plan().pattern.slots(0, 32)
  gaps = List.filled_by(slots.size - 1, i => slots[i + 1] - slots[i])
  expect gaps.min() == drawn.plan().pattern.shortest_gap()
}
