// Slipping from the band by a few sixteenths, and carrying on from there.
import ./plan { Plan }
import ./player { report_by, report_of, taps_by }
import ./steadiness { Marks }

const heavy_duty = Plan { pattern: :telecoteco, tempo: 100, soak_bars: 8 }
const mixed_colors = Plan { pattern: :tresillo, tempo: 100, soak_bars: 4 }

test "the last two bars of the telecoteco, played an eighth late or early, are drift" {
  (round, landing) = each(
    (report_by(heavy_duty, slot => if slot >= 96 { 300 } else { 0 }), 300.0),
    (
      report_by(heavy_duty, slot => if slot > 98 { -300 } else if slot == 98 { -150 } else { 0 }),
      -300.0,
    ),
  )
  expect round.landing()?.is_near(landing, 10.0) == true and not Marks(round).is_steady()
  expect round.missed == [] and round.strays == [] and round.timing.lilts == []
}

test "a whole soak of the tresillo, played three sixteenths late, is drift and isn't lilt" {
  round = report_by(mixed_colors, slot => if slot >= 0 { 450 } else { 0 })
  expect round.landing()?.round() == 450.0 and not Marks(round).is_steady()
  expect round.missed == [] and round.strays == [] and round.timing.lilts == []
}

test "misses that leave the look of a slip are still misses" {
  left_out = [96, 103, 110, 119, 126].map(slot => 80 + slot)
  taps = taps_by(heavy_duty, _ => 0).filter(tap => not left_out.has(tap / 150))
  round = report_of(heavy_duty, taps)
  expect round.landing() == 0.0 and Marks(round).is_steady()
  expect round.missed == left_out and round.strays == []
}

test "a rest in a rush is still a rest" {
  taps = taps_by(heavy_duty, slot => -3 * max(0, slot))
  round = report_of(heavy_duty, taps[..54].list() + taps[72..])
  expect round.landing()?.round() == -384.0 and round.missed.size == 18 and round.strays == []
}
