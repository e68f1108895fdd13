// A swing that changes during the soak.
import random
import ./player { OwnPlan, Playing, report_by, since, soak_bar, soak_start }

const eighths = Plan { pattern: :eighths, tempo: 100, soak_bars: 4 }

fn is_and(slot: Int) -> Bool { slot % 4 == 2 }

test "a swing that stops, grows or starts in the soak isn't drift, and its average is lilt" {
  (round, average, wobble) = each(
    (
      report_by(eighths, slot => if is_and(slot) and slot < soak_bar(3) { 100 } else { 0 }),
      50.0,
      35.4,
    ),
    (
      report_by(eighths, slot => if is_and(slot) { since(soak_start, slot) * 100 / 64 } else { 0 }),
      50.0,
      20.4,
    ),
    (
      report_by(Plan { ..eighths, soak_bars: 2 }, slot => if is_and(slot) and slot >= soak_bar(2) {
        100
      } else {
        0
      }),
      50.0,
      35.4,
    ),
  )
  expect round.timing.trend == :holding and round.tempo().to_fixed(1) == "100.0"
  expect round.furthest().round() == 0.0 and round.timing.swing().is_near(average, 1.0)

  // The “&”s are half of the taps, and are 50 ms from their average, or 29 ms if the swing grows.
  expect round.timing.wobble.is_near(wobble, 0.5)
}

test "a true rush is measured through a steady swing, and through one that stops" {
  bars = each(4, 2)
  round = report_by(
    eighths,
    slot => -3 * since(soak_start, slot)
      + (if is_and(slot) and slot < soak_bar(bars + 1) { 100 } else { 0 }),
  )
  expect round.landing()?.round() == -192.0 and round.timing.swing().round() == F64(bars * 100 / 4)
}

// What a swing does between two slots of the soak.
type Course = starts | stops | grows | fades | comes_and_goes

// How much of its full size it has at a slot.
fn Course.share(self, from: Int, to: Int, slot: Int) -> F64 {
  ramp = (F64(slot - from) / F64(to - from)).clamp(0.0, 1.0)
  match self {
    :starts => if slot >= from { 1.0 } else { 0.0 }
    :stops => if slot < from { 1.0 } else { 0.0 }
    :grows => ramp
    :fades => 1.0 - ramp
    :comes_and_goes => if from <= slot < to { 1.0 } else { 0.0 }
  }
}

// How late a stroke of the eighths is, if the swing's full size is 100 ms.
fn Course.swing(self, from: Int, to: Int, slot: Int) -> F64 {
  if is_and(slot) { 100.0 * @share(from, to, slot) } else { 0.0 }
}

// As a share of a third of the part's shortest gap, which in the eighths makes triplets.
type SwingPercent = Int where 50 <= it <= 100

test "with a sock on every beat, no course that a swing takes is drift while the beats keep time" (
  drawn: OwnPlan,
  course: Course,
  percent: SwingPercent,
  start: u8,
  length: u8,
  pick: u8,
) {
  set_time_limit(120s)
  var socks = drawn.socks
  for beat in 0..4 { socks[4 * beat] = true }

  own = OwnPlan { ..drawn, socks }.plan()
  for plan in [own, Plan { ..own, pattern: :eighths }] {
    offbeats = plan.pattern.slots(0, 16).filter(slot => slot % 4 != 0)
    if offbeats.is_empty() { continue }
    (place, size) = (offbeats[pick % offbeats.size] % 4, F64(plan.gap() / 3 * percent / 100))
    from = soak_start + start % (16 * plan.soak_bars)
    round = report_by(plan, slot => {
      swing = size * course.share(from, from + 1 + length, slot)
      if slot % 4 == place { swing.to_int_clamped() } else { 0 }
    })

    expect round.timing.trend == :holding and round.furthest() < 5.0

    // So all of each tap's error is lilt or wobble.
    alone = round.hits.filter(hit => plan.is_in_soak(hit.slot))
    for i, split in round.timing.splits {
      expect (split.lilt + split.wobble).is_near(F64(alone[i].error), 5.0)
    }

    squares = round.timing.splits.sum(split => split.wobble.powi(2))
    expect (squares / F64(alone.size)).sqrt() <= round.timing.wobble + 0.001
  }
}

test "nor is it under a delay so long that the “&” is taken for the beat" {
  (course, late) = (Course.all[each(0..5)], each(210, 300, 440))
  for from in [soak_bar(1) + 8, soak_bar(2) + 8, soak_bar(3), soak_bar(4)] {
    round = Playing(
      eighths,
      slot => course.swing(from, from + 12, slot).to_int_clamped(),
      delay: late,
    ).report()
    expect round.timing.trend == :holding and round.furthest() < 2.0
  }
}

test "with wobble too, a swing that stops or grows seldom passes for a change of tempo" {
  set_time_limit(120s)
  (course, from) = each((Course.stops, soak_bar(3)), (Course.grows, soak_start))
  var rng = random.new(1), misread = 0
  for _ in 0..100 {
    round = report_by(
      eighths,
      slot => (course.swing(from, soak_bar(5), slot) + 12.0 * rng.normal()).to_int_clamped(),
    )
    if round.timing.trend != :holding { misread += 1 }
  }

  expect misread <= 5
}

test "one fumbled “&” isn't a swing" {
  plan = Plan { ..eighths, soak_bars: 2 }
  for fumbled in soak_start + 2..soak_bar(3) by 4 {
    expect report_by(plan, slot => if slot == fumbled { 100 } else { 0 }).timing.lilts == []
  }
}

test "where the beats are left out for a while, the “&”s still show the pulse" {
  last_beats = List.filled_by(7, beat => soak_bar(3) + 4 * (beat + 1))
  round = Playing(eighths, slot => 5 * since(soak_bar(3), slot)).without(last_beats).report()
  expect round.missed.size == 7 and round.landing()?.is_near(160.0, 15.0) == true
}
