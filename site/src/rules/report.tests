import ./pattern { Pattern }
import ./plan { Plan }
import ./player { Player, report_of }

// The silence has slots 80 to 111, from 12,000 to 16,800 ms.
const pulse = Plan { pattern: :pulse, tempo: 100, soak_bars: 2 }

test "someone who gains 6 ms a slot plays 576 ms beats, and lands 192 ms early" {
  report = Player { delay: 80, slope: -6 }.report(pulse)
  expect report.delay == 80
  expect report.tempo().to_fixed(1) == "104.2"
  expect report.landing().round() == -192.0 and report.furthest().round() == 192.0
}

type Delay = Int where -30 <= it <= 130
type Slope = Int where -9 <= it <= 9
type Nudge = Int where -15 <= it <= 15

test "a device's delay changes nothing in the report but the delay" (
  plan: Plan,
  late: Delay,
  slope: Slope,
  nudges: List<Nudge>,
) {
  player = Player {
    slope,
    swing: 20,
    wobble: nudges.map(it => Int(it)) + [0],
    missed_slots: [16, 86],
  }

  plain = player.report(plan)
  expect Player { ..player, delay: late }.report(plan)
    == Report { ..plain, delay: plain.delay + late }
}

test "a missed stroke leaves every other tap's error as it was" (
  plan: Plan,
  slope: Slope,
  pick: u8,
) {
  player = Player { delay: 60, slope, swing: 20 }
  whole = player.report(plan).timing.splits
  missed = whole[pick % (whole.size - 1)].slot
  report = Player { ..player, missed_slots: [missed] }.report(plan)

  expect report.missed == [missed]
  expect report.timing.splits.map(it => (it.slot, it.error().round()))
    == whole.filter(it => it.slot != missed).map(it => (it.slot, it.error().round()))
}

test "wireless headphones' delay isn't drift" {
  report = Player { delay: 380 }.report(Plan {
    ..pulse,
    pattern: each(:pulse, :offbeats, :tresillo, :telecoteco),
  })

  expect report.delay == 380 and report.furthest() == 0.0
}

test "strokes that a slow player didn't reach aren't missed, but those after giving up are" {
  long = Plan { ..pulse, soak_bars: 16 }
  slow = Player { slope: 10 }.report(long)
  expect slow.missed == [] and slow.strokes_due() == 60
  expect Player { missed_slots: [104, 108] }.report(pulse).missed == [104, 108]
}

test "a fast player's taps beyond the last stroke aren't strays" {
  report = Player { slope: -15, strays: [16_320] }.report(pulse)
  expect report.strays == [] and report.strokes_due() == 8
}

test "only the silence's extra taps are strays" {
  report = Player { delay: 40, strays: [-300, 900, 5100, 13_500, 17_100] }.report(pulse)
  expect report.strays == [13_500] and report.furthest() == 0.0
}

test "rushing and then dragging back lands well, but has still strayed" {
  plan = Plan { ..pulse, soak_bars: 16 }
  taps = plan.strokes(:wash, :spin).map(slot => slot * 150 - 3 * max(0, 128 - (slot - 208).abs()))
  report = report_of(plan, taps.reversed())
  expect report.landing().abs() < 20.0 and report.furthest() > 340.0
}

expect analyze(pulse, []) == :quiet_wash
expect analyze(pulse, Player {}.taps(pulse).filter(tap => tap >= 12_000)) == :quiet_wash
expect analyze(pulse, Player {}.taps(pulse).filter(tap => tap < 14_000)) == :quiet_soak

test "any taps at all give finite figures" (pattern: Pattern, gaps: List<u8>) {
  var taps = List<Int>(), time = 0
  for gap in gaps.repeat(20).first_items(150) {
    time += Int(gap) * 3
    taps.push(time)
  }

  if analyze(Plan { ..pulse, pattern }, taps) is :measured(report) {
    expect report.furthest().is_finite() and 30.0 < report.tempo() < 300.0
  }
}
