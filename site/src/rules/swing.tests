import random
import ./plan { Plan }
import ./player {
  OwnPlan, Player, Playing, PresetPlan, report_by, report_of, since, soak_bar, soak_start,
}
import ./steadiness { Marks }

const eighths = Plan { pattern: :eighths, tempo: 100, soak_bars: 4 }

test "a swing that starts or stops with the soak isn't drift, at any delay under ¾ of a beat" {
  (swing, extra_swing) = each((0, 100), (100, -100), (0, -60))
  for delay in List.filled_by(55, i => 10 * i - 100) + [199, 449] {
    expect Marks(Player { delay, swing, extra_swing }.report(eighths))
      == Marks { drift: 0, drift_limit: 150, wobble: 0, slips: 0, strokes: 32 }
  }
}

test "nor is it at any other speed" (plan: PresetPlan, share: u8, starts: Bool) {
  played = Plan { ..plan, pattern: :eighths }
  triplet = played.gap() / 3
  (swing, extra_swing) = if starts { (0, triplet) } else { (triplet, -triplet) }
  delay = played.time_of(3) * share / 256
  marks = Marks(Player { delay, swing, extra_swing }.report(played))
  expect marks.drift <= 1 and marks.wobble <= 1 and marks.slips == 0
}

test "nor is it when the pulse measured a delay that the device no longer has" {
  taps = Player { delay: 40, extra_swing: 100 }.taps(eighths)
  found = report_of(eighths, taps, known_delay: 330)
  expect found.delay == 340 and Marks(found).drift == 0
}

test "a jump of both strokes is still drift, whichever is taken for the beat" {
  player = Player { delay: each(60, 250), extra_swing: 60 }
  taps = player.taps(eighths).map(tap => if tap - player.delay >= 12_000 { tap + 40 } else { tap })
  expect report_of(eighths, taps).landing()?.is_near(40.0, 2.0) == true
}

// The longer delay puts the band's return a stroke sooner in the player's part.
test "rushing is measured through a change of swing" {
  (delay, landing) = each((60, -192.0), (250, -186.0))
  round = Player { delay, slope: -3, extra_swing: 90 }.report(eighths)
  expect round.landing()?.round() == landing and round.tempo().to_fixed(1) == "102.0"
}

test "a beat that leans is lilt, so the parts still add up to each tap's error" {
  round = Player { delay: 250, extra_swing: 100 }.report(eighths)
  expect round.timing.splits[..4].map(it => it.lilt.round()) == [0.0, 0.0, 100.0, 0.0]
  expect round.timing.splits.map(it => it.error().round())
    == round.hits.filter(hit => soak_start <= hit.slot < soak_bar(5)).map(hit => F64(hit.error))
}

test "in the other parts, the pulse follows the first stroke" {
  pulse = Plan { ..eighths, pattern: :pulse }
  taps =
    Player {}.taps(pulse).map(tap => if tap >= 12_000 and tap % 1200 == 0 { tap + 60 } else { tap })
  expect Marks(report_of(pulse, taps)).drift == 60
}

test "wobble alone seldom makes the beat lean" {
  var rng = random.new(3), leaned = 0
  for _ in 0..100 {
    hits = eighths.strokes(:wash, :spin)
      .map(slot => Hit { slot, error: slot % 4 * 30 + (20.0 * rng.normal()).to_int_clamped() })
    if beat_lean(eighths, hits, Apart {}).size != 0 { leaned += 1 }
  }

  expect leaned <= 3
}

fn is_and(slot: Int) -> Bool { slot % 4 == 2 }

test "a swing that stops, grows or starts in the soak isn't drift, and its average is lilt" {
  (round, average, wobble) = each(
    (
      report_by(eighths, slot => if is_and(slot) and slot < soak_bar(3) { 100 } else { 0 }),
      50.0,
      35.4,
    ),
    (
      report_by(eighths, slot => if is_and(slot) { since(soak_start, slot) * 100 / 64 } else { 0 }),
      50.0,
      20.4,
    ),
    (
      report_by(Plan { ..eighths, soak_bars: 2 }, slot => if is_and(slot) and slot >= soak_bar(2) {
        100
      } else {
        0
      }),
      50.0,
      35.4,
    ),
  )
  expect round.timing.trend == :holding and round.tempo().to_fixed(1) == "100.0"
  expect round.furthest().round() == 0.0 and round.timing.swing().is_near(average, 1.0)

  // The “&”s are half of the taps, and are 50 ms from their average, or 29 ms if the swing grows.
  expect round.timing.wobble.is_near(wobble, 0.5)
}

test "a true rush is measured through a steady swing, and through one that stops" {
  bars = each(4, 2)
  round = report_by(
    eighths,
    slot => -3 * since(soak_start, slot)
      + (if is_and(slot) and slot < soak_bar(bars + 1) { 100 } else { 0 }),
  )
  expect round.landing()?.round() == -192.0 and round.timing.swing().round() == F64(bars * 100 / 4)
}

// What a swing does between two slots of the soak.
type Course = starts | stops | grows | fades | comes_and_goes

// How much of its full size it has at a slot.
fn Course.share(self, from: Int, to: Int, slot: Int) -> F64 {
  ramp = (F64(slot - from) / F64(to - from)).clamp(0.0, 1.0)
  match self {
    :starts => if slot >= from { 1.0 } else { 0.0 }
    :stops => if slot < from { 1.0 } else { 0.0 }
    :grows => ramp
    :fades => 1.0 - ramp
    :comes_and_goes => if from <= slot < to { 1.0 } else { 0.0 }
  }
}

// How late a stroke of the eighths is, if the swing's full size is 100 ms.
fn Course.swing(self, from: Int, to: Int, slot: Int) -> F64 {
  if is_and(slot) { 100.0 * @share(from, to, slot) } else { 0.0 }
}

// As a share of a third of the part's shortest gap, which in the eighths makes triplets.
type SwingPercent = Int where 50 <= it <= 100

test "with a sock on every beat, no course that a swing takes is drift while the beats keep time" (
  drawn: OwnPlan,
  course: Course,
  percent: SwingPercent,
  start: u8,
  length: u8,
  pick: u8,
) {
  set_time_limit(120s)
  var socks = drawn.socks
  for beat in 0..4 { socks[4 * beat] = true }

  own = OwnPlan { ..drawn, socks }.plan()
  for plan in [own, Plan { ..own, pattern: :eighths }] {
    offbeats = plan.pattern.slots(0, 16).filter(slot => slot % 4 != 0)
    if offbeats.is_empty() { continue }
    (place, size) = (offbeats[pick % offbeats.size] % 4, F64(plan.gap() / 3 * percent / 100))
    from = soak_start + start % (16 * plan.soak_bars)
    round = report_by(plan, slot => {
      swing = size * course.share(from, from + 1 + length, slot)
      if slot % 4 == place { swing.to_int_clamped() } else { 0 }
    })

    expect round.timing.trend == :holding and round.furthest() < 5.0

    // So all of each tap's error is lilt or wobble.
    alone = round.hits.filter(hit => plan.is_in_soak(hit.slot))
    for i, split in round.timing.splits {
      expect (split.lilt + split.wobble).is_near(F64(alone[i].error), 5.0)
    }

    squares = round.timing.splits.sum(split => split.wobble.powi(2))
    expect (squares / F64(alone.size)).sqrt() <= round.timing.wobble + 0.001
  }
}

test "nor is it under a delay so long that the “&” is taken for the beat" {
  (course, late) = (Course.all[each(0..5)], each(210, 300, 440))
  for from in [soak_bar(1) + 8, soak_bar(2) + 8, soak_bar(3), soak_bar(4)] {
    round = Playing(
      eighths,
      slot => course.swing(from, from + 12, slot).to_int_clamped(),
      delay: late,
    ).report()
    expect round.timing.trend == :holding and round.furthest() < 2.0
  }
}

test "with wobble too, a swing that stops or grows seldom passes for a change of tempo" {
  set_time_limit(120s)
  (course, from) = each((Course.stops, soak_bar(3)), (Course.grows, soak_start))
  var rng = random.new(1), misread = 0
  for _ in 0..100 {
    round = report_by(
      eighths,
      slot => (course.swing(from, soak_bar(5), slot) + 12.0 * rng.normal()).to_int_clamped(),
    )
    if round.timing.trend != :holding { misread += 1 }
  }

  expect misread <= 5
}

test "one fumbled “&” isn't a swing" {
  plan = Plan { ..eighths, soak_bars: 2 }
  for fumbled in soak_start + 2..soak_bar(3) by 4 {
    expect report_by(plan, slot => if slot == fumbled { 100 } else { 0 }).timing.lilts == []
  }
}

test "where the beats are left out for a while, the “&”s still show the pulse" {
  last_beats = List.filled_by(7, beat => soak_bar(3) + 4 * (beat + 1))
  round = Playing(eighths, slot => 5 * since(soak_bar(3), slot)).without(last_beats).report()
  expect round.missed.size == 7 and round.landing()?.is_near(160.0, 15.0) == true
}
