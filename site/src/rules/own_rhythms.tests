// Rounds of the player's own rhythms, from taps to report.
import random
import ./delay
import ./guess
import ./pattern
import ./plan { Plan, SoakBars }
import ./player {
  OwnPlan, Player, Playing, drifting, leans, matched, own, report_of, scattered, soak_start,
  son_clave,
}
import ./report { Report }
import ./steadiness { Marks }

fn plan_of(grid: Str, soak_bars: SoakBars) -> Plan {
  Plan { pattern: own(grid), tempo: 100, soak_bars }
}

test "a son clave that rushes, with one stroke left out" {
  round = Player { delay: 50, slope: -6, missed_slots: [102] }.report(plan_of(son_clave, 4))
  expect round.timing.trend == :rushing and round.tempo().to_fixed(1) == "104.2"
  expect round.landing()?.round() == -384.0 and round.missed == [102] and round.strays == []
  expect round.timing.lilts == [] and not Marks(round).is_steady()
}

test "a son clave's “&”s share a lilt, and from four bars one can have its own" {
  both = Player { delay: 50, swing: 40 }.report(plan_of(son_clave, 2))
  expect leans(both.timing) == [([6, 10], 40.0)] and both.delay == 50
  expect both.furthest() < 2.0 and both.timing.wobble < 2.0

  one = Player { delay: 50, leaning_slot: 10, lean: 60 }.report(plan_of(son_clave, 4))
  expect leans(one.timing) == [([10], 60.0)] and one.delay == 50
}

test "the delay is measured on the beat, or else at the first sock's place" {
  (grid, late, strokes, lean) = each(
    ("..x.x.x...x.x...", 50, [2, 6, 10].list(), 40.0),
    ("......x..x..x.x.", 50, [6, 14].list(), 40.0),
    (".x....x..x....x.", 50, [6, 14].list(), 40.0),
    ("......x..x...xx.", 90, [9, 13].list(), -40.0),
  )
  round = Player { delay: 50, swing: 40 }.report(plan_of(grid, 2))
  expect round.delay == late and leans(round.timing) == [(strokes, lean)] and round.furthest() < 2.0
}

test "a sock on the bar's last sixteenth is missed like any other" {
  plan = plan_of(each("x...x...x....x.x", "..x..x..x...x..x"), 2)
  expect Player { delay: 50, missed_slots: [111] }.report(plan).missed == [111]
}

test "exact playing of any rhythm is steady, and its delay isn't one to save" (drawn: OwnPlan) {
  set_time_limit(120s)
  plan = drawn.plan()
  player = Player { delay: 60 }
  round = player.report(plan)
  expect round.delay == 60 and round.counts() and round.timing.lilts == []
  expect Marks(round) == Marks {
    drift: 0,
    drift_limit: plan.time_of(1),
    wobble: 0,
    mistakes: 0,
    strokes: plan.soak_bars * plan.pattern.grid().bytes.count(mark => mark == 'x'),
  }

  expect not delay.is_trusted(plan, player.taps(plan), 60)
}

test "no two strokes of any rhythm are closer than its gap, and some two are that close" (
  drawn: OwnPlan,
) {
  slots = drawn.plan().pattern.slots(0, 32)
  gaps = List.filled_by(slots.size - 1, i => slots[i + 1] - slots[i])
  expect gaps.min() == drawn.plan().pattern.shortest_gap()
}

const sixteenths = "xxxxxxxxxxxxxxxx"
const es_and_as = ".x.x.x.x.x.x.x.x"

test "sixteen socks are read by the saved delay, and a son clave can be off them" {
  plan = plan_of(sixteenths, 2)
  round =
    report_of(plan, Player { delay: 260, missed_slots: [16, 88] }.taps(plan), known_delay: 250)
  expect round.delay == 260 and round.missed == [88] and round.counts()
  expect Marks(round) == Marks { drift: 0, drift_limit: 150, wobble: 0, mistakes: 1, strokes: 32 }

  expect not Playing(plan_of(son_clave, 2), _ => 0).report(known_delay: 250).counts()
}

type SavedDelay = Int where -100 <= it <= 440
type Delay = Int where -100 <= it <= 440

test "a part that repeats within a beat is read by the nearest delay, whichever stroke is missed" (
  saved: SavedDelay,
  late: Delay,
  pick: u8,
) {
  for (grid, period) in [(sixteenths, 150), (es_and_as, 300)] {
    plan = plan_of(grid, 2)
    wash = plan.strokes(:wash, :soak)
    playing = Playing(plan, _ => 0, until: :done, delay: late)
    for missed in [0, pick % wash.size] {
      round = playing.without([wash[missed]]).report(known_delay: saved)
      expect (round.delay - late) % period == 0 and 2 * (round.delay - saved).abs() <= period
      expect round.furthest() == 0.0 and round.strays == []

      // A reading that's a stroke out can move the wash's last stroke into the silence.
      left_out = wash[missed] + (late - round.delay) / 150
      expect round.missed == [left_out].filter(slot => slot >= soak_start)
    }
  }
}

test "in such a part, a swing that starts or stops with the soak isn't drift at any delay" {
  (grid, swung, most) = each((es_and_as, 3, 1.0), (sixteenths, 1, 15.0), (sixteenths, 2, 15.0))
  (plan, starts) = (plan_of(grid, 4), each(true, false))
  for late in 0..450 by 10 {
    playing = Playing(
      plan,
      slot => if slot % 4 == swung and (slot >= soak_start) == starts { 40 } else { 0 },
      until: :done,
      delay: late,
    )

    // The taps can't show whether the first three strokes of sixteen were the wash's or the soak's.
    expect playing.report().furthest() < most
  }
}

// How many taps before the band's return don't get the stroke that they were meant for.
fn mismatches(playing: Playing) -> Int {
  round = playing.report(known_delay: playing.delay)
  (found, spin) = (matched(round), playing.plan.start_of(:spin))
  playing.taps.count(tap => tap.time - round.delay < spin and not found.has(tap))
}

type Slope = Int where -4 <= it <= 4
type Nudge = Int where -12 <= it <= 12

test "in any rhythm, any delay in the range changes nothing in the report but the delay" (
  drawn: OwnPlan,
  slope: Slope,
  nudges: List<Nudge>,
  share: u8,
) {
  set_time_limit(120s)
  plan = drawn.plan()
  sixteenth = 15_000 / plan.tempo
  reach = sixteenth * plan.pattern.shortest_gap() / 2
  (least, greatest) = if plan.pattern.repeats_within_beat() {
    (52 - reach, 49 + reach)
  } else {
    (2 - sixteenth, 3 * sixteenth - 1)
  }

  player = Player { delay: 50, slope, wobble: nudges.map(it => Int(it)) + [0] }
  plain = player.report(plan)
  for late in [least, greatest, least + (greatest - least) * share / 255] {
    round = Player { ..player, delay: late }.report(plan)
    expect round.delay == late and round.hits == plain.hits and round.timing == plain.timing
    expect round.missed == plain.missed and round.strays == plain.strays
  }
}

// The missed-stroke proof takes this as given for the uneven rhythms.
test "in any rhythm, the guess lies among a tidy player's errors, whichever stroke is missed" (
  drawn: OwnPlan,
  seed: u32,
) {
  plan = drawn.plan()
  var rng = random.new(seed), slots = plan.strokes(:wash, :spin)
  slots.remove(if rng.chance(0.3) { 0 } else { rng.below(plan.strokes(:wash, :soak).size) })

  spread = min(plan.gap() / 3, plan.time_of(1))
  least = rng.below(plan.time_of(4) - spread) - plan.time_of(1)
  taps = slots.map(slot => plan.time_of(slot) + least + rng.below(spread + 1))
  expect least <= guess.rough_delay(plan, taps, least) <= least + spread
}

type Permille = Int where -80 <= it <= 80
type PercentOfSlot = Int where -33 <= it <= 33

test "in any rhythm, a missed stroke shifts no match of someone who drifts and leans" (
  drawn: OwnPlan,
  permille: Permille,
  percent: PercentOfSlot,
  place: u8,
  pick: u8,
) {
  set_time_limit(120s)
  plan = Plan { ..drawn.plan(), soak_bars: drawn.soak_bars.clamp(3, 4) }
  lean = plan.time_of(1) * percent / 100
  strokes = plan.strokes(:wash, :spin)
  missed = strokes[pick % strokes.size]
  playing = Playing(
    plan,
    slot => drifting(plan, permille, slot) + (if slot % 4 == place % 4 { lean } else { 0 }),
    until: :done,
  )

  // The one exception is the next test's, where just one tap follows the miss.
  later = playing.cut_off().taps.count(tap => tap.slot > missed)
  expect mismatches(playing.without([missed])) <= (if later == 1 { 1 } else { 0 })
}

// Slot 137 is left out. No later tap shows that the last one isn't that stroke, at a slower tempo.
test "a last tap that leans toward a missed neighbor may take its stroke" {
  plan = Plan { pattern: own("..xx.x...xx....."), tempo: 70, soak_bars: 4 }
  playing = Playing(
    plan,
    slot => drifting(plan, 8, slot) - (if slot % 4 == 2 { 70 } else { 0 }),
    until: :done,
  )
  round = playing.without([137]).report()
  expect round.missed == [138] and round.strays == []
}

test "a slight change of tempo is followed across a rest that a miss has lengthened" {
  plan = Plan { pattern: own("....xx....x..x.."), tempo: 89, soak_bars: 2 }
  playing = Playing(plan, slot => drifting(plan, -51, slot, from: 92), until: :done)
  expect mismatches(playing.without([100])) == 0
}

type Lean = Int where 10 <= it <= 35

test "in any rhythm, a lean that comes every beat, two beats or bar is lilt and nothing else" (
  drawn: OwnPlan,
  pick: u8,
  size: Lean,
  is_early: Bool,
) {
  set_time_limit(120s)
  plan = Plan { ..drawn.plan(), soak_bars: drawn.soak_bars.clamp(4, 6) }
  strokes = plan.pattern.slots(0, 16)
  (chosen, lean) = (strokes[pick % strokes.size], if is_early { -size } else { size })
  for period in [4, 8, 16] {
    leaning = strokes.filter(slot => slot % period == chosen % period)
    round =
      Playing(plan, slot => if leaning.has(slot % 16) { lean } else { 0 }, until: :done).report()
    expect round.furthest() < 2.0 and round.timing.wobble < 2.0 and Marks(round).mistakes == 0

    // Where the delay is measured, the lean may be read as the others leaning the opposite way.
    if chosen % 4 == plan.pattern.anchor() and round.delay == 50 + lean {
      expect round.timing.lilts.all(lilt => lilt.lean.round() == F64(-lean))
    } else {
      expect round.delay == 50 and leans(round.timing) == [(leaning, F64(lean))]
    }
  }
}

test "in a sparse or a dense rhythm, wobble has its true size, and seldom passes for a lilt" {
  set_time_limit(120s)
  for grid in [son_clave, "xx.x....x.......", sixteenths] {
    plan = plan_of(grid, 4)
    var rng = random.new(1), rounds = List<Report>()
    for _ in 0..100 {
      rounds.push(Playing(plan, _ => scattered(edit rng, 15), until: :done).report())
    }

    expect (rounds.sum(round => round.timing.wobble) / 100.0).is_near(15.0, 1.0)
    expect rounds.count(round => round.timing.lilts != []) <= 5
  }
}

// At the very start of the range, these are also the taps of someone whose delay is a beat longer,
// and who tapped early in the count-in.
test "a rhythm that repeats every beat can lose its first stroke, but for the range's first 15 ms" {
  plan = plan_of(each("xx..", "x..x", ".xx.", ".xxx", "x.xx").repeat(4), 2)
  first = plan.strokes(:wash, :soak)[0]
  for late in [-135, -100, 50, 300, 449] {
    expect mismatches(Playing(plan, _ => 0, until: :done, delay: late).without([first])) == 0
  }

  at_the_start = Playing(plan, _ => 0, until: :done, delay: -148).without([first])
  expect at_the_start.report(known_delay: 0).delay == 452
}

test "in any rhythm, nothing that's tapped in the silence moves the delay" (
  drawn: OwnPlan,
  seed: u32,
  times: List<u16>,
) {
  plan = drawn.plan()
  var rng = random.new(seed)
  with_band = plan.strokes(:wash, :soak).map(slot => plan.time_of(slot) + 40 + rng.below(31))
  alone = times.map(time => plan.start_of(:soak) + 70 + Int(time) % 3000).sorted()
  expect delay.measure(plan, with_band + alone, 50) == delay.measure(plan, with_band, 50)
}
