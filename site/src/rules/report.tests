import ./pattern { presets }
import ./plan { Plan }
import ./player { Player, Playing, Preset, PresetPlan, delay_range, report_of, soak_bar }

// The silence has slots 80 to 111, from 12,000 to 16,800 ms.
const pulse = Plan { pattern: :pulse, tempo: 100, soak_bars: 2 }

test "someone who gains 6 ms a slot plays 576 ms beats, and lands 192 ms early" {
  report = Player { delay: 80, slope: -6 }.report(pulse)
  expect report.delay == 80
  expect report.tempo().to_fixed(1) == "104.2"
  expect report.landing()?.round() == -192.0 and report.furthest().round() == 192.0
}

type Delay = Int where -30 <= it <= 130
type Slope = Int where -9 <= it <= 9
type Nudge = Int where -15 <= it <= 15

test "a device's delay changes nothing in the report but the delay" (
  plan: PresetPlan,
  late: Delay,
  slope: Slope,
  nudges: List<Nudge>,
) {
  player = Player {
    slope,
    swing: 20,
    wobble: nudges.map(it => Int(it)) + [0],
    missed_slots: [16, 86],
  }

  plain = player.report(plan)
  expect Player { ..player, delay: late }.report(plan)
    == Report { ..plain, delay: plain.delay + late }
}

test "nor does any other delay in the range, on a first visit or a later one" (
  plan: PresetPlan,
  known_delay: u8,
  slope: Slope,
  share: u8,
) {
  // A swing would hold back every one of the offbeats, which is just more delay.
  swing = if plan.pattern == :offbeats { 0 } else { plan.gap() / 3 }
  player = Player {
    slope,
    swing,
    extra_swing: -20,
    wobble: [9, -14, 0],
    missed_slots: [16, 78, 86],
    strays: [13_000],
  }

  (least, greatest) = delay_range(plan, known_delay)
  plain =
    report_of(plan, Player { ..player, delay: known_delay }.taps(plan), known_delay: known_delay)
  expect plain.delay == known_delay

  // Each stroke's time is rounded, which blurs the range's start by a millisecond or two.
  for delay in [least + 2, greatest, least + 2 + (greatest - least - 2) * share / 255] {
    expect analyze(plan, Player { ..player, delay }.taps(plan), known_delay)
      == :measured(Report { ..plain, delay })
  }
}

test "leaving out the last “&” before the soak doesn't turn a heavy swing round" {
  plan = Plan { pattern: :eighths, tempo: 130, soak_bars: 2 }
  player = Player { delay: 140, swing: 77 }
  report = Player { ..player, missed_slots: [78] }.report(plan)
  expect report.hits == player.report(plan).hits.filter(hit => hit.slot != 78)
  expect report.delay == 140 and report.timing.lilts.map(it => it.lean.round()) == [77.0]
}

test "wireless headphones' delay isn't drift" {
  report = Player { delay: 380 }.report(Plan {
    ..pulse,
    pattern: each(:pulse, :offbeats, :tresillo, :telecoteco),
  })

  expect report.delay == 380 and report.furthest() == 0.0
}

test "strokes that a slow player didn't reach aren't missed, but those after giving up are" {
  long = Plan { ..pulse, soak_bars: 16 }
  slow = Player { slope: 10 }.report(long)
  expect slow.missed == [] and slow.strokes_due() == 60
  expect Player { missed_slots: [104, 108] }.report(pulse).missed == [104, 108]
}

// Their slots last 170 ms, so they'd have reached slot 304 with 320 ms to spare.
test "a slow player who gives up misses just the strokes that they'd have reached" {
  player = Player { slope: 20, missed_slots: [296, 300, 304] }
  expect player.report(Plan { ..pulse, soak_bars: 16 }).missed == [296, 300, 304]
}

test "whichever stroke of the silence is left out by someone who's in time, it's missed" {
  plan = Plan { pattern: presets[each(0..5)], tempo: each(70, 100, 130), soak_bars: 2 }
  for slot in plan.strokes(:soak, :spin) {
    expect Player { delay: 60, missed_slots: [slot] }.report(plan).missed == [slot]
  }
}

test "a fast player's taps beyond the last stroke aren't strays" {
  report = Player { slope: -15, strays: [16_320] }.report(pulse)
  expect report.strays == [] and report.strokes_due() == 8
}

test "only the silence's extra taps are strays" {
  report = Player { delay: 40, strays: [-300, 900, 5100, 13_500, 17_100] }.report(pulse)
  expect report.strays == [13_500] and report.furthest() == 0.0
}

// The lilt pulls the first guess 20 ms short of the delay.
test "a stray tap just before the band's return is counted, wherever the first guess fell" {
  plan = Plan { ..pulse, pattern: :tresillo }
  report = Player { delay: 80, swing: -60, strays: [16_799, 16_799, 16_800] }.report(plan)
  expect report.strays == [16_799] and report.hits.last() == Hit { slot: 112, error: -1 }
}

test "rushing and then dragging back lands well, but has still strayed" {
  plan = Plan { ..pulse, soak_bars: 16 }
  taps = Playing(plan, slot => -3 * max(0, 128 - (slot - soak_bar(9)).abs()), delay: 0).times()
  report = report_of(plan, taps.reversed())
  expect report.landing()?.is_near(0.0, 20.0) == true and report.furthest() > 340.0
}

expect analyze(pulse, []) == :quiet_wash
expect analyze(pulse, Player {}.taps(pulse).filter(tap => tap >= 12_000)) == :quiet_wash
expect analyze(pulse, Player {}.taps(pulse).filter(tap => tap < 14_000)) == :quiet_soak
expect analyze(pulse, Player {}.taps(pulse).filter(tap => tap < 14_600)) is :measured(_)

test "any tap from the last bar's first millisecond to its last means that the player hadn't stopped" {
  plan = Plan { ..pulse, soak_bars: 4 }
  (time, has_stopped) = each((19_199, true), (19_200, false), (21_599, false), (21_600, true))
  taps = Player { delay: 200 }.taps(plan)[..24].list() + [time + 200]
  report = report_of(plan, taps)
  expect report.has_stopped_early == has_stopped and (report.landing() is none) == has_stopped
}

test "any taps at all give finite figures" (pattern: Preset, gaps: List<u8>) {
  var taps = List<Int>(), time = 0
  for gap in gaps.repeat(20).first_items(150) {
    time += Int(gap) * 3
    taps.push(time)
  }

  if analyze(Plan { ..pulse, pattern }, taps) is :measured(report) {
    expect report.furthest().is_finite() and 30.0 < report.tempo() < 300.0
  }
}

test "a delay too long for the eighths to recognize still isn't drift" {
  report =
    Player { delay: each(210, 300, 440), swing: 40 }.report(Plan { ..pulse, pattern: :eighths })
  expect report.furthest().round() == 0.0 and report.missed == []
}
