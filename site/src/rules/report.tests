import random
import ./pattern { Pattern, presets }
import ./plan { Plan }
import ./player { Player, Preset, PresetPlan, report_of }

// The silence has slots 80 to 111, from 12,000 to 16,800 ms.
const pulse = Plan { pattern: :pulse, tempo: 100, soak_bars: 2 }

test "someone who gains 6 ms a slot plays 576 ms beats, and lands 192 ms early" {
  report = Player { delay: 80, slope: -6 }.report(pulse)
  expect report.delay == 80
  expect report.tempo().to_fixed(1) == "104.2"
  expect report.landing()?.round() == -192.0 and report.furthest().round() == 192.0
}

type Delay = Int where -30 <= it <= 130
type Slope = Int where -9 <= it <= 9
type Nudge = Int where -15 <= it <= 15

test "a device's delay changes nothing in the report but the delay" (
  plan: PresetPlan,
  late: Delay,
  slope: Slope,
  nudges: List<Nudge>,
) {
  player = Player {
    slope,
    swing: 20,
    wobble: nudges.map(it => Int(it)) + [0],
    missed_slots: [16, 86],
  }

  plain = player.report(plan)
  expect Player { ..player, delay: late }.report(plan)
    == Report { ..plain, delay: plain.delay + late }
}

// The least and the greatest delay that a part is read right under, as README.md gives them.
fn delay_range(plan: Plan, known_delay: Int) -> (Int, Int) {
  sixteenth = 15_000 / plan.tempo
  if plan.pattern == :eighths {
    return (known_delay - sixteenth, known_delay + sixteenth - 1)
  }

  (-sixteenth, 3 * sixteenth - 1)
}

test "nor does any other delay in the range, on a first visit or a later one" (
  plan: PresetPlan,
  known_delay: u8,
  slope: Slope,
  share: u8,
) {
  // A swing would hold back every one of the offbeats, which is just more delay.
  swing = if plan.pattern == :offbeats { 0 } else { plan.gap() / 3 }
  player = Player {
    slope,
    swing,
    extra_swing: -20,
    wobble: [9, -14, 0],
    missed_slots: [16, 78, 86],
    strays: [13_000],
  }

  (least, greatest) = delay_range(plan, known_delay)
  :measured(plain) = analyze(plan, Player { ..player, delay: known_delay }.taps(plan), known_delay)
    else panic("it was played")
  expect plain.delay == known_delay

  // Each stroke's time is rounded, which blurs the range's start by a millisecond or two.
  for delay in [least + 2, greatest, least + 2 + (greatest - least - 2) * share / 255] {
    expect analyze(plan, Player { ..player, delay }.taps(plan), known_delay)
      == :measured(Report { ..plain, delay })
  }
}

test "nothing that's tapped in the silence moves the delay" (plan: PresetPlan, times: List<u16>) {
  with_band = wandering_taps(plan, times.size)[..plan.strokes(:wash, :soak).size]
  alone = times.map(time => plan.start_of(:soak) + 70 + Int(time) % 3000).sorted()
  expect delay.measure(plan, with_band.list() + alone, 50) == delay.measure(plan, with_band, 50)
}

test "a missed stroke leaves every other tap's error as it was" (
  plan: PresetPlan,
  slope: Slope,
  pick: u8,
) {
  player = Player { delay: 60, slope, swing: 20 }
  whole = player.report(plan).timing.splits
  missed = whole[pick % (whole.size - 1)].slot
  report = Player { ..player, missed_slots: [missed] }.report(plan)

  expect report.missed == [missed]
  expect report.timing.splits.map(it => (it.slot, it.error().round()))
    == whole.filter(it => it.slot != missed).map(it => (it.slot, it.error().round()))
}

test "leaving out the last “&” before the soak doesn't turn a heavy swing round" {
  plan = Plan { pattern: :eighths, tempo: 130, soak_bars: 2 }
  player = Player { delay: 140, swing: 77 }
  report = Player { ..player, missed_slots: [78] }.report(plan)
  expect report.hits == player.report(plan).hits.filter(hit => hit.slot != 78)
  expect report.delay == 140 and report.timing.lilts.map(it => it.lean.round()) == [77.0]
}

test "wireless headphones' delay isn't drift" {
  report = Player { delay: 380 }.report(Plan {
    ..pulse,
    pattern: each(:pulse, :offbeats, :tresillo, :telecoteco),
  })

  expect report.delay == 380 and report.furthest() == 0.0
}

test "strokes that a slow player didn't reach aren't missed, but those after giving up are" {
  long = Plan { ..pulse, soak_bars: 16 }
  slow = Player { slope: 10 }.report(long)
  expect slow.missed == [] and slow.strokes_due() == 60
  expect Player { missed_slots: [104, 108] }.report(pulse).missed == [104, 108]
}

// Their slots last 170 ms, so they'd have reached slot 304 with 320 ms to spare.
test "a slow player who gives up misses just the strokes that they'd have reached" {
  player = Player { slope: 20, missed_slots: [296, 300, 304] }
  expect player.report(Plan { ..pulse, soak_bars: 16 }).missed == [296, 300, 304]
}

test "whichever stroke of the silence is left out by someone who's in time, it's missed" {
  plan = Plan { pattern: presets[each(0..5)], tempo: each(70, 100, 130), soak_bars: 2 }
  for slot in plan.strokes(:soak, :spin) {
    expect Player { delay: 60, missed_slots: [slot] }.report(plan).missed == [slot]
  }
}

test "a fast player's taps beyond the last stroke aren't strays" {
  report = Player { slope: -15, strays: [16_320] }.report(pulse)
  expect report.strays == [] and report.strokes_due() == 8
}

test "only the silence's extra taps are strays" {
  report = Player { delay: 40, strays: [-300, 900, 5100, 13_500, 17_100] }.report(pulse)
  expect report.strays == [13_500] and report.furthest() == 0.0
}

// The lilt pulls the first guess 20 ms short of the delay.
test "a stray tap just before the band's return is counted, wherever the first guess fell" {
  plan = Plan { ..pulse, pattern: :tresillo }
  report = Player { delay: 80, swing: -60, strays: [16_799, 16_799, 16_800] }.report(plan)
  expect report.strays == [16_799] and report.hits.last() == Hit { slot: 112, error: -1 }
}

test "rushing and then dragging back lands well, but has still strayed" {
  plan = Plan { ..pulse, soak_bars: 16 }
  taps = plan.strokes(:wash, :spin).map(slot => slot * 150 - 3 * max(0, 128 - (slot - 208).abs()))
  report = report_of(plan, taps.reversed())
  expect report.landing()?.is_near(0.0, 20.0) == true and report.furthest() > 340.0
}

expect analyze(pulse, []) == :quiet_wash
expect analyze(pulse, Player {}.taps(pulse).filter(tap => tap >= 12_000)) == :quiet_wash
expect analyze(pulse, Player {}.taps(pulse).filter(tap => tap < 14_000)) == :quiet_soak
expect analyze(pulse, Player {}.taps(pulse).filter(tap => tap < 14_600)) is :measured(_)

test "any tap from the last bar's first millisecond to its last means that the player hadn't stopped" {
  plan = Plan { ..pulse, soak_bars: 4 }
  (time, has_stopped) = each((19_199, true), (19_200, false), (21_599, false), (21_600, true))
  taps = Player { delay: 200 }.taps(plan)[..24].list() + [time + 200]
  report = report_of(plan, taps)
  expect report.has_stopped_early == has_stopped and (report.landing() is none) == has_stopped
}

test "any taps at all give finite figures" (pattern: Preset, gaps: List<u8>) {
  var taps = List<Int>(), time = 0
  for gap in gaps.repeat(20).first_items(150) {
    time += Int(gap) * 3
    taps.push(time)
  }

  if analyze(Plan { ..pulse, pattern }, taps) is :measured(report) {
    expect report.furthest().is_finite() and 30.0 < report.tempo() < 300.0
  }
}

test "a delay too long for the eighths to recognize still isn't drift" {
  report =
    Player { delay: each(210, 300, 440), swing: 40 }.report(Plan { ..pulse, pattern: :eighths })
  expect report.furthest().round() == 0.0 and report.missed == []
}

// As with people, this player's tempo wanders in the silence, and their hand adds noise on top.
fn wandering_taps(plan: Plan, seed: Int) -> List<Int> {
  var rng = random.new(seed), taps = List<Int>(), offset = 70.0, slope = 0.0, last_slot = 0
  for slot in plan.strokes(:wash, :spin) {
    if slot >= plan.first_slot(:soak) {
      slope += 0.7 * rng.normal()
      offset += slope * F64(slot - last_slot) + 8.0 * rng.normal()
    }

    taps.push(plan.time_of(slot) + (offset + 15.0 * rng.normal()).to_int_clamped())
    last_slot = slot
  }

  taps
}

// Each stroke of the silence that was matched, with the time of its tap.
fn matched(report: Report) -> List<(Int, Int)> {
  report.timing.splits.map(
    it => (
      it.slot,
      report.plan.time_of(it.slot) + report.delay + it.error().round().to_int_clamped(),
    )
  )
}

// A neighbor that fell about halfway may take the stroke that was left free. Nothing else may move.
test "leaving out any one tap of a wandering player doesn't shift the other matches" {
  set_time_limit(120s)
  plan = Plan { pattern: presets[each(0..5)], tempo: each(70, 130), soak_bars: 8 }
  taps = wandering_taps(plan, each(0..12))
  whole = Map.of(matched(report_of(plan, taps)), ((slot, time)) => (time, slot))
  for missed in taps {
    for (slot, time) in matched(report_of(plan, taps.filter(tap => tap != missed))) {
      if whole.get(time) is some(before) { expect slot == before or slot == whole.get(missed) }
    }
  }
}

// This swing is too heavy to be tidy, so no proof covers its matches.
test "a swinging player keeps every stroke, whichever one is left out and whatever the delay" {
  set_time_limit(120s)
  plan = Plan {
    pattern: each(:eighths, :tresillo, :telecoteco),
    tempo: each(70, 130),
    soak_bars: 2,
  }

  (least, greatest) = delay_range(plan, 50)
  delay = each(least + 15, 50, greatest - 15)
  var rng = random.new(7), played = List<(Int, Int)>()
  for slot in plan.strokes(:wash, :spin) {
    lilt = if slot % 4 == 2 { plan.gap() / 3 + 1 } else { 0 }
    played.push((slot, plan.time_of(slot) + delay + lilt + rng.below(21) - 10))
  }

  for left_out in played {
    rest = played.filter(it => it != left_out)
    report = report_of(plan, rest.map(((_, time)) => time))
    expect report.hits.map(hit => (hit.slot, plan.time_of(hit.slot) + report.delay + hit.error))
      == rest
  }
}

test "one missed stroke doesn't shift the matches of someone who bolts as the band stops" {
  report = Player { slope: -30, missed_slots: [92] }.report(pulse)
  expect report.missed == [92] and report.tempo().round() == 125.0
}

test "nor of someone who drags in a dotted swing" {
  plan = Plan { pattern: :eighths, tempo: 130, soak_bars: 2 }
  report = Player { slope: 16, swing: 115, missed_slots: [86] }.report(plan)
  expect report.missed == [86] and report.strays == []
}

// How much longer the player's beat is in the silence, and how far their "&" goes toward the next
// stroke.
type PercentSlower = Int where -20 <= it <= 20
type PercentLate = Int where 0 <= it <= 50

test "whatever tempo and swing a player takes into the silence, a missed stroke shifts nothing" (
  plan: PresetPlan,
  slower: PercentSlower,
  late: PercentLate,
  pick: u8,
) {
  set_time_limit(120s)
  played = Plan { ..plan, soak_bars: min(plan.soak_bars, 4) }
  swing = played.time_of(if played.pattern == :eighths { 2 } else { 1 }) * late / 100
  strokes = played.strokes(:wash, :spin)
  missed = strokes[strokes.size - 1 - pick % strokes.size]
  player = Player {
    delay: 40,
    slope: played.time_of(1) * slower / 100,
    swing,
    missed_slots: [missed],
  }

  report = player.report(played)

  before_return = player.taps(played).count(tap => tap - report.delay < played.start_of(:spin))
  meant = strokes.filter(slot => slot != missed).first_items(before_return).list()
  found = report.hits.map(hit => hit.slot)

  // The one exception is the next test's, where no later tap can tell two strokes apart.
  last = meant.size - 1
  expect found == meant
    or (meant[last - 1] < missed < meant[last] and found == meant[..last] + [meant[last] + 1])
}

// After the miss, the last tap is 100 ms later than the one before. That's 50 ms early for the next
// stroke, so these are also the taps of a tidy player who meant that one, and the proof gives it.
test "a last tap just after a miss goes to the stroke that makes the playing tidy" {
  plan = Plan { pattern: :telecoteco, tempo: 100, soak_bars: 4 }
  hits = Player { delay: 40, slope: 25, missed_slots: [132] }.report(plan).hits
  expect hits[hits.size - 2..] == [Hit { slot: 130, error: 1250 }, Hit { slot: 135, error: 1200 }]
}

test "one missed stroke doesn't shift the matches of someone who slows to 80 BPM in mid-silence" {
  plan = Plan { ..pulse, soak_bars: 4 }
  with_band = plan.strokes(:wash, :soak).map(slot => plan.time_of(slot))
  alone = List.filled_by(9, beat => 600 * beat) + [5550, 7050, 7800, 8550, 9300]
  report = report_of(plan, (with_band + alone.map(time => 12_000 + time)).map(time => time + 50))

  expect report.hits[25..].map(hit => hit.error) == [150, 450, 600, 750, 900]
  expect report.missed == [120] and report.strays == [] and report.timing.trend == :dragging

  // With no stroke left out, they land 1,020 ms late.
  expect report.landing()?.is_near(1020.0, 30.0) == true and report.timing.wobble < 30.0
}

// The player changes tempo `change` ms into the silence. This gives each of their taps up to the
// band's return, with the slot that it was meant for.
fn changing_taps(plan: Plan, change: Int, percent_faster: Int, swing: Int) -> List<(Int, Int)> {
  taps = plan.strokes(:wash, :done).map(slot => {
    since = max(0, plan.time_of(slot) - plan.start_of(:soak) - change)
    lilt = if slot % 4 == 2 and plan.pattern != :offbeats { swing } else { 0 }
    (slot, plan.time_of(slot) - since + since * 100 / (100 + percent_faster) + lilt)
  })

  taps.filter(((_, time)) => time < plan.start_of(:spin))
}

// Whether each tap keeps its stroke if the one at `missed` is left out. If that's near the end, too
// few taps may follow to show the new tempo, and only the earlier ones count.
fn survives_miss(plan: Plan, played: [(Int, Int)], missed: Int, swings: Bool = false) -> Bool {
  rest = played[..missed].list() + played[missed + 1..]
  report = report_of(plan, rest.map(((_, time)) => time + 50))
  var found = report.hits.map(hit => (hit.slot, plan.time_of(hit.slot) + hit.error))

  // An “&” that's swung toward the very next sixteenth may take that stroke once it's free.
  (slot, time) = rest[missed - 1]
  if swings and slot % 4 == 2 and found.get(missed - 1) == (slot + 1, time) {
    found[missed - 1] = (slot, time)
  }

  if rest.size - missed > (if swings { 3 } else { 1 }) { return found == rest }
  found.first_items(missed) == rest[..missed]
}

type PercentFaster = Int where -20 <= it <= 20
type StrokesLater = Int where -2 <= it <= 6

test "wherever the tempo changes by up to a fifth, a missed stroke near there shifts nothing" (
  plan: PresetPlan,
  moment: u16,
  faster: PercentFaster,
  late: PercentLate,
  later: StrokesLater,
) {
  set_time_limit(120s)
  short = Plan { ..plan, soak_bars: min(plan.soak_bars, 4) }
  change = Int(moment) % (short.start_of(:spin) - short.start_of(:soak))
  swing = short.time_of(if short.pattern == :eighths { 2 } else { 1 }) * late / 100
  played = changing_taps(short, change, faster, swing)
  before = played.count(((_, time)) => time < short.start_of(:soak) + change)
  expect survives_miss(short, played, min(before + later, played.size - 1), swings: swing > 0)
}

test "nor does any stroke of the silence, after a change of a whole fifth on any of its beats" {
  set_time_limit(120s)
  plan = Plan { pattern: presets[each(0..5)], tempo: 100, soak_bars: 2 }
  played = changing_taps(plan, 600 * each(0..8), each(-20, 20), 0)
  for missed in plan.strokes(:wash, :soak).size..played.size {
    expect survives_miss(plan, played, missed)
  }
}

test "a swung tap that takes a missed neighbor's stroke leaves the later matches alone" {
  plan = Plan { pattern: :telecoteco, tempo: 128, soak_bars: 2 }
  played = changing_taps(plan, 2456, 14, 56).filter(((slot, _)) => slot != 103)
  hits = report_of(plan, played.map(((_, time)) => time + 50)).hits
  expect hits[hits.size - 7..].map(hit => hit.slot) == [100, 103, 105, 107, 109, 110, 112]
}

// From the start of the soak, each slot is `permille` longer. The player leaves out the two bars
// from the slot `rest`. This gives each of their other taps, with the slot that it was meant for.
fn resting_taps(plan: Plan, permille: Int, rest: Int) -> List<(Int, Int)> {
  slots = plan.strokes(:wash, :done).filter(slot => not (rest <= slot < rest + 32))
  taps = slots.map(slot => {
    alone = max(0, plan.time_of(slot) - plan.start_of(:soak))
    (slot, plan.time_of(slot) + alone * permille / 1000)
  })

  taps.filter(((_, time)) => time < plan.start_of(:spin))
}

fn is_matched_rightly(plan: Plan, played: [(Int, Int)]) -> Bool {
  :measured(report) = analyze(plan, played.map(((_, time)) => time + 50)) else return false
  report.hits.map(hit => (hit.slot, plan.time_of(hit.slot) + hit.error)) == played
}

test "someone who drags by 4% and rests for two bars is still dragging" {
  (pattern, missed) = each((Pattern.telecoteco, 18), (Pattern.tresillo, 12))
  plan = Plan { pattern, tempo: 100, soak_bars: 6 }
  report = report_of(plan, resting_taps(plan, 40, 96).map(((_, time)) => time + 50))
  expect report.timing.trend == :dragging and report.tempo().to_fixed(1) == "96.2"
  expect report.landing()?.round() == 576.0 and report.timing.lilts == []
  expect report.missed.size == missed and report.strays == []
}

type Permille = Int where -40 <= it <= 40

test "an even drift of up to 4% is followed through a rest of two bars, wherever that falls" (
  plan: PresetPlan,
  permille: Permille,
  pick: u8,
) {
  set_time_limit(120s)
  for pattern in [Pattern.tresillo, :telecoteco] {
    long = Plan { ..plan, pattern, soak_bars: max(plan.soak_bars, 3) }
    rest = 80 + pick % (16 * long.soak_bars - 32)
    played = resting_taps(long, permille, rest)

    // One tap can't show how many strokes went by, as in the next test, and five may get no report.
    if played.count(((slot, _)) => slot >= rest) != 1 and played.count(it => it.0 >= 80) > 5 {
      expect is_matched_rightly(long, played)
    }
  }
}

// The last tap is meant for slot 173, and is 418 ms late. It's also 268 ms late for the next
// stroke, much as the tap before the rest was, so the playing is tidy if it's given that.
test "a single tap after a rest goes to the stroke that makes the playing tidy" {
  plan = Plan { pattern: :telecoteco, tempo: 100, soak_bars: 6 }
  hits = report_of(plan, resting_taps(plan, 30, 140).map(((_, time)) => time + 50)).hits
  expect hits[hits.size - 2..] == [Hit { slot: 139, error: 265 }, Hit { slot: 174, error: 268 }]
}

test "a rest on any of the silence's first beats is followed too, with little drift to go by" {
  set_time_limit(120s)
  plan = Plan { pattern: each(:tresillo, :telecoteco), tempo: each(70, 100, 130), soak_bars: 4 }
  for permille in [-40, -30, -20, 20, 30, 40] {
    for rest in 80..=100 by 4 {
      expect is_matched_rightly(plan, resting_taps(plan, permille, rest))
    }
  }
}
