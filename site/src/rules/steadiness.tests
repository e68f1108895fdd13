import ./plan { Plan, SoakBars }
import ./player { Player, Playing, PresetPlan, report_by, since, soak_bar, soak_start }
import ./report

const pulse = Plan { pattern: :pulse, tempo: 100, soak_bars: 2 }
const borderline = Marks { drift: 150, drift_limit: 150, wobble: 30, mistakes: 2, strokes: 16 }

expect borderline.is_steady()
expect not Marks { ..borderline, drift: 151 }.is_steady()
expect not Marks { ..borderline, wobble: 31 }.is_steady()
expect not Marks { ..borderline, strokes: 15 }.is_steady()

test "the marks come from the report" {
  player = Player { delay: 200, slope: -5, missed_slots: [88], strays: [14_650] }
  expect Marks(player.report(pulse))
    == Marks { drift: 160, drift_limit: 150, wobble: 0, mistakes: 2, strokes: 8 }
}

test "a full triplet swing is steady, and uneven playing isn't" {
  eighths = Plan { ..pulse, pattern: :eighths }
  expect Marks(Player { swing: 100 }.report(eighths)).is_steady()
  expect not Marks(Player { wobble: [45, -45, 0] }.report(eighths)).is_steady()
}

test "missing two offbeats of twelve isn't steady, even if one is the last" {
  offbeats = Plan { pattern: :offbeats, tempo: 100, soak_bars: 3 }
  marks = Marks(Player { missed_slots: [90, 126] }.report(offbeats))
  expect marks.mistakes == 2 and marks.strokes == 12 and not marks.is_steady()
}

test "hammering on the keys is never steady" (plan: PresetPlan) {
  taps = List.filled_by(plan.start_of(:done) / 110, i => i * 110)
  if report.analyze(plan, taps) is :measured(found) { expect not Marks(found).is_steady() }
}

test "rushing 240 ms ahead in one bar and falling back in the next isn't steady" {
  plan = Plan { ..pulse, soak_bars: 8 }
  marks =
    Marks(Playing(plan, slot => -15 * max(0, 16 - (slot - soak_bar(5)).abs()), delay: 0).report())
  expect not marks.stayed_close() and marks.was_even()
}

type Slope = Int where -6 <= it <= 6

test "whoever stops before the last bar isn't steady, and has drifted only as far as they played" (
  plan: PresetPlan,
  slope: Slope,
  left_out: u8,
) {
  last_bar = plan.time_of(plan.first_slot(:spin) - 16)
  taps = Player { delay: 50, slope }.taps(plan).filter(tap => tap - 50 < last_bar)
  kept = max(plan.strokes(:wash, :soak).size, taps.size - left_out % 20)
  :measured(round) = report.analyze(plan, taps[..kept]) else return
  last = round.timing.splits[round.timing.splits.size - 1]
  expect Marks(round).drift == (slope * since(soak_start, last.slot)).abs()
  expect not Marks(round).is_steady()
}

// The marks for Cottons, if some taps are out. Each is given as (bar of the soak, beat, ms late).
fn marks_with(soak_bars: SoakBars, errors: [(Int, Int, Int)]) -> Marks {
  late = Map.of(errors, ((bar, beat, ms)) => (soak_bar(bar) + 4 * (beat - 1), ms))
  Marks(report_by(Plan { ..pulse, soak_bars }, slot => late.get(slot) else 0))
}

test "a fumble doesn't hide a rush at the end" {
  expect marks_with(8, [(2, 1, 100), (8, 3, -96), (8, 4, -192)]).drift == 192
  expect marks_with(8, [(8, 3, -96), (8, 4, -192)]).drift == 194
  expect marks_with(8, [(2, 1, 100)]).is_steady()
}

test "a tap that's over a sixteenth out is wobble, unless it's the last or one of two in a row" {
  side = each(-1, 1)
  expect marks_with(8, [(8, 4, side * 160)]).drift == 160
  expect marks_with(8, [(8, 4, side * 151)]).drift == 151
  expect marks_with(8, [(8, 4, side * 150)]).is_steady()
  expect marks_with(8, [(8, 4, side * 140)]).is_steady()
  expect marks_with(8, [(4, 4, side * 160)]).is_steady()
  expect marks_with(16, [(4, 4, side * 160), (5, 1, side * 160)]).drift == 160
  expect marks_with(16, [(4, 4, side * 160), (5, 1, side * 150)]).is_steady()
  expect marks_with(16, [(4, 4, side * 160), (5, 2, side * 160)]).is_steady()
  expect marks_with(16, [(4, 4, side * 155), (5, 1, side * -155)]).stayed_close()
}

test "a last tap that's only that far out by its lilt is steady" {
  expect marks_with(4, List.filled_by(4, i => (i + 1, 4, 170))).is_steady()
}
