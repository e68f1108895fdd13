// Following a player who misses strokes, swings hard, changes tempo or rests.
import random
import ./pattern { Pattern, presets }
import ./plan { Plan }
import ./player {
  Player, Playing, PresetPlan, Tap, delay_range, drifting, matched, soak_bar, soak_start, wandering,
}
import ./report { Report }
import ./tally { Hit }

const pulse = Plan { pattern: :pulse, tempo: 100, soak_bars: 2 }

type Slope = Int where -9 <= it <= 9

test "a missed stroke leaves every other tap's error as it was" (
  plan: PresetPlan,
  slope: Slope,
  pick: u8,
) {
  player = Player { delay: 60, slope, swing: 20 }
  whole = player.report(plan).timing.splits
  missed = whole[pick % (whole.size - 1)].slot
  report = Player { ..player, missed_slots: [missed] }.report(plan)

  expect report.missed == [missed]
  expect report.timing.splits.map(it => (it.slot, it.error().round()))
    == whole.filter(it => it.slot != missed).map(it => (it.slot, it.error().round()))
}

fn matched_in_soak(round: Report) -> List<Tap> {
  matched(round).filter(tap => round.plan.is_in_soak(tap.slot))
}

// A neighbor that fell about halfway may take the stroke that was left free. Nothing else may move.
test "leaving out any one tap of a wandering player doesn't shift the other matches" {
  set_time_limit(120s)
  plan = Plan { pattern: presets[each(0..5)], tempo: each(70, 130), soak_bars: 8 }
  playing = wandering(plan, each(0..12))
  whole = Map.of(matched_in_soak(playing.report()), tap => (tap.time, tap.slot))
  for missed in playing.taps {
    for tap in matched_in_soak(playing.without([missed.slot]).report()) {
      if whole.get(tap.time) is some(before) {
        expect tap.slot == before or tap.slot == whole.get(missed.time)
      }
    }
  }
}

// This swing is too heavy to be tidy, so no proof covers its matches.
test "a swinging player keeps every stroke, whichever one is left out and whatever the delay" {
  set_time_limit(120s)
  plan = Plan {
    pattern: each(:eighths, :tresillo, :telecoteco),
    tempo: each(70, 130),
    soak_bars: 2,
  }

  (least, greatest) = delay_range(plan, 50)
  delay = each(least + 15, 50, greatest - 15)
  swing = plan.gap() / 3 + 1
  var rng = random.new(7)
  playing = Playing(
    plan,
    slot => (if slot % 4 == 2 { swing } else { 0 }) + rng.below(21) - 10,
    delay: delay,
  )
  for left_out in playing.taps {
    rest = playing.without([left_out.slot])
    expect matched(rest.report()) == rest.taps
  }
}

test "one missed stroke doesn't shift the matches of someone who bolts as the band stops" {
  report = Player { slope: -30, missed_slots: [92] }.report(pulse)
  expect report.missed == [92] and report.tempo().round() == 125.0
}

test "nor of someone who drags in a dotted swing" {
  plan = Plan { pattern: :eighths, tempo: 130, soak_bars: 2 }
  report = Player { slope: 16, swing: 115, missed_slots: [86] }.report(plan)
  expect report.missed == [86] and report.strays == []
}

// How much longer the player's beat is in the silence, and how far their "&" goes toward the next
// stroke.
type PercentSlower = Int where -20 <= it <= 20
type PercentLate = Int where 0 <= it <= 50

test "whatever tempo and swing a player takes into the silence, a missed stroke shifts nothing" (
  plan: PresetPlan,
  slower: PercentSlower,
  late: PercentLate,
  pick: u8,
) {
  set_time_limit(120s)
  played = Plan { ..plan, soak_bars: min(plan.soak_bars, 4) }
  swing = played.time_of(if played.pattern == :eighths { 2 } else { 1 }) * late / 100
  strokes = played.strokes(:wash, :spin)
  missed = strokes[strokes.size - 1 - pick % strokes.size]
  player = Player {
    delay: 40,
    slope: played.time_of(1) * slower / 100,
    swing,
    missed_slots: [missed],
  }

  report = player.report(played)

  before_return = player.taps(played).count(tap => tap - report.delay < played.start_of(:spin))
  meant = strokes.filter(slot => slot != missed).first_items(before_return).list()
  found = report.hits.map(hit => hit.slot)

  // The one exception is the next test's, where no later tap can tell two strokes apart.
  last = meant.size - 1
  expect found == meant
    or (meant[last - 1] < missed < meant[last] and found == meant[..last] + [meant[last] + 1])
}

// After the miss, the last tap is 100 ms later than the one before. That's 50 ms early for the next
// stroke, so these are also the taps of a tidy player who meant that one, and the proof gives it.
test "a last tap just after a miss goes to the stroke that makes the playing tidy" {
  plan = Plan { pattern: :telecoteco, tempo: 100, soak_bars: 4 }
  hits = Player { delay: 40, slope: 25, missed_slots: [132] }.report(plan).hits
  expect hits[hits.size - 2..] == [Hit { slot: 130, error: 1250 }, Hit { slot: 135, error: 1200 }]
}

test "one missed stroke doesn't shift the matches of someone who slows to 80 BPM in mid-silence" {
  plan = Plan { ..pulse, soak_bars: 4 }
  playing = Playing(plan, slot => drifting(plan, 250, slot, from: soak_bar(3)))
  report = playing.cut_off().without([120]).report()

  expect report.hits[25..].map(hit => hit.error) == [150, 450, 600, 750, 900]
  expect report.missed == [120] and report.strays == [] and report.timing.trend == :dragging

  // With no stroke left out, they land 1,020 ms late.
  expect report.landing()?.is_near(1020.0, 30.0) == true and report.timing.wobble < 30.0
}

// The player changes tempo `change` ms into the silence.
fn changing_tempo(plan: Plan, change: Int, percent_faster: Int, swing: Int) -> Playing {
  playing = Playing(plan, slot => {
    gone = max(0, plan.time_of(slot) - plan.start_of(:soak) - change)
    lilt = if slot % 4 == 2 and plan.pattern != :offbeats { swing } else { 0 }
    gone * 100 / (100 + percent_faster) - gone + lilt
  }, until: :done)

  playing.cut_off()
}

// Whether each tap keeps its stroke if tap number `missed` is left out. If that's near the end, too
// few taps may follow to show the new tempo, and only the earlier ones count.
fn survives_miss(playing: Playing, missed: Int, swings: Bool = false) -> Bool {
  rest = playing.without([playing.taps[missed].slot])
  report = rest.report()
  if report.delay != playing.delay { return false }
  var found = matched(report)

  // An “&” that's swung toward the very next sixteenth may take that stroke once it's free.
  before = rest.taps[missed - 1]
  if swings
      and before.slot % 4 == 2
      and found.get(missed - 1) == Tap { ..before, slot: before.slot + 1 } {
    found[missed - 1] = before
  }

  if rest.taps.size - missed > (if swings { 3 } else { 1 }) { return found == rest.taps }
  found.first_items(missed) == rest.taps[..missed]
}

type PercentFaster = Int where -20 <= it <= 20
type StrokesLater = Int where -2 <= it <= 6

test "wherever the tempo changes by up to a fifth, a missed stroke near there shifts nothing" (
  plan: PresetPlan,
  moment: u16,
  faster: PercentFaster,
  late: PercentLate,
  later: StrokesLater,
) {
  set_time_limit(120s)
  short = Plan { ..plan, soak_bars: min(plan.soak_bars, 4) }
  change = Int(moment) % (short.start_of(:spin) - short.start_of(:soak))
  swing = short.time_of(if short.pattern == :eighths { 2 } else { 1 }) * late / 100
  playing = changing_tempo(short, change, faster, swing)
  before = playing.taps.count(tap => tap.time - playing.delay < short.start_of(:soak) + change)
  expect survives_miss(playing, min(before + later, playing.taps.size - 1), swings: swing > 0)
}

test "nor does any stroke of the silence, after a change of a whole fifth on any of its beats" {
  set_time_limit(120s)
  plan = Plan { pattern: presets[each(0..5)], tempo: 100, soak_bars: 2 }
  playing = changing_tempo(plan, 600 * each(0..8), each(-20, 20), 0)
  for missed in plan.strokes(:wash, :soak).size..playing.taps.size {
    expect survives_miss(playing, missed)
  }
}

test "a swung tap that takes a missed neighbor's stroke leaves the later matches alone" {
  plan = Plan { pattern: :telecoteco, tempo: 128, soak_bars: 2 }
  hits = changing_tempo(plan, 2456, 14, 56).without([103]).report().hits
  expect hits[hits.size - 7..].map(hit => hit.slot) == [100, 103, 105, 107, 109, 110, 112]
}

// The player drifts evenly through the soak, and leaves out the two bars from the slot `rest`.
fn resting(plan: Plan, permille: Int, rest: Int) -> Playing {
  playing = Playing(plan, slot => drifting(plan, permille, slot), until: :done)
  playing.cut_off().without(plan.pattern.slots(rest, rest + 32))
}

fn is_matched_rightly(playing: Playing) -> Bool {
  report = playing.report()
  report.delay == playing.delay and matched(report) == playing.taps
}

test "someone who drags by 4% and rests for two bars is still dragging" {
  (pattern, missed) = each((Pattern.telecoteco, 18), (Pattern.tresillo, 12))
  plan = Plan { pattern, tempo: 100, soak_bars: 6 }
  report = resting(plan, 40, soak_bar(2)).report()
  expect report.timing.trend == :dragging and report.tempo().to_fixed(1) == "96.2"
  expect report.landing()?.round() == 576.0 and report.timing.lilts == []
  expect report.missed.size == missed and report.strays == []
}

type Permille = Int where -40 <= it <= 40

test "an even drift of up to 4% is followed through a rest of two bars, wherever that falls" (
  plan: PresetPlan,
  permille: Permille,
  pick: u8,
) {
  set_time_limit(120s)
  for pattern in [Pattern.tresillo, :telecoteco] {
    long = Plan { ..plan, pattern, soak_bars: max(plan.soak_bars, 3) }
    rest = soak_start + pick % (16 * long.soak_bars - 32)
    playing = resting(long, permille, rest)

    // One tap can't show how many strokes went by, as in the next test, and five may get no report.
    if playing.taps.count(tap => tap.slot >= rest) != 1
        and playing.taps.count(tap => tap.slot >= soak_start) > 5 {
      expect is_matched_rightly(playing)
    }
  }
}

// The last tap is meant for slot 173, and is 418 ms late. It's also 268 ms late for the next
// stroke, much as the tap before the rest was, so the playing is tidy if it's given that.
test "a single tap after a rest goes to the stroke that makes the playing tidy" {
  plan = Plan { pattern: :telecoteco, tempo: 100, soak_bars: 6 }
  hits = resting(plan, 30, 140).report().hits
  expect hits[hits.size - 2..] == [Hit { slot: 139, error: 265 }, Hit { slot: 174, error: 268 }]
}

test "a rest on any of the silence's first beats is followed too, with little drift to go by" {
  set_time_limit(120s)
  plan = Plan { pattern: each(:tresillo, :telecoteco), tempo: each(70, 100, 130), soak_bars: 4 }
  for permille in [-40, -30, -20, 20, 30, 40] {
    for rest in soak_start..=soak_bar(2) + 4 by 4 {
      expect is_matched_rightly(resting(plan, permille, rest))
    }
  }
}
