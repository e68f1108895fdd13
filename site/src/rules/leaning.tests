import ./plan { Plan, SoakBars }
import ./player { Player }

type LongSoak = SoakBars where it >= 4
type Lean = Int where 10 <= it <= 100
type Slope = Int where -5 <= it <= 5

test "any stroke that leans once a bar is lilt, and adds nothing to any other figure" (
  plan: Plan,
  soak_bars: LongSoak,
  pick: u8,
  size: Lean,
  is_early: Bool,
  slope: Slope,
) {
  set_time_limit(120s)
  played = Plan { ..plan, soak_bars }
  strokes = played.pattern.slots(0, 16)
  (leaning_slot, lean) = (strokes[pick % strokes.size], if is_early { -size } else { size })
  round = Player { delay: 50, slope, leaning_slot, lean }.report(played)

  expect round.delay == 50 and round.missed == [] and round.strays == []
  expect round.timing.lilts.size == 1 and round.timing.wobble < 2.0
  for split in round.timing.splits {
    expect split.lilt.is_near(if split.slot % 16 == leaning_slot { F64(lean) } else { 0.0 }, 1.0)
    expect split.drift.is_near(F64(slope * (split.slot - 80)), 2.0)
  }
}
