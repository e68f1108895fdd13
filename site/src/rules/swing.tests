// A swing that changes as the band stops.
import random
import ./plan { Plan }
import ./player { Player, PresetPlan, report_of, soak_bar, soak_start }
import ./steadiness { Marks }

const eighths = Plan { pattern: :eighths, tempo: 100, soak_bars: 4 }

test "a swing that starts or stops with the soak isn't drift, at any delay under ¾ of a beat" {
  (swing, extra_swing) = each((0, 100), (100, -100), (0, -60))
  for delay in List.filled_by(55, i => 10 * i - 100) + [199, 449] {
    expect Marks(Player { delay, swing, extra_swing }.report(eighths))
      == Marks { drift: 0, drift_limit: 150, wobble: 0, mistakes: 0, strokes: 32 }
  }
}

test "nor is it at any other speed" (plan: PresetPlan, share: u8, starts: Bool) {
  played = Plan { ..plan, pattern: :eighths }
  triplet = played.gap() / 3
  (swing, extra_swing) = if starts { (0, triplet) } else { (triplet, -triplet) }
  delay = played.time_of(3) * share / 256
  marks = Marks(Player { delay, swing, extra_swing }.report(played))
  expect marks.drift <= 1 and marks.wobble <= 1 and marks.mistakes == 0
}

test "nor is it when the pulse measured a delay that the device no longer has" {
  taps = Player { delay: 40, extra_swing: 100 }.taps(eighths)
  found = report_of(eighths, taps, known_delay: 330)
  expect found.delay == 340 and Marks(found).drift == 0
}

test "a jump of both strokes is still drift, whichever is taken for the beat" {
  player = Player { delay: each(60, 250), extra_swing: 60 }
  taps = player.taps(eighths).map(tap => if tap - player.delay >= 12_000 { tap + 40 } else { tap })
  expect report_of(eighths, taps).landing()?.is_near(40.0, 2.0) == true
}

// The longer delay puts the band's return a stroke sooner in the player's part.
test "rushing is measured through a change of swing" {
  (delay, landing) = each((60, -192.0), (250, -186.0))
  round = Player { delay, slope: -3, extra_swing: 90 }.report(eighths)
  expect round.landing()?.round() == landing and round.tempo().to_fixed(1) == "102.0"
}

test "a beat that leans is lilt, so the parts still add up to each tap's error" {
  round = Player { delay: 250, extra_swing: 100 }.report(eighths)
  expect round.timing.splits[..4].map(it => it.lilt.round()) == [0.0, 0.0, 100.0, 0.0]
  expect round.timing.splits.map(it => it.error().round())
    == round.hits.filter(hit => soak_start <= hit.slot < soak_bar(5)).map(hit => F64(hit.error))
}

test "in the other parts, the pulse follows the first stroke" {
  pulse = Plan { ..eighths, pattern: :pulse }
  taps =
    Player {}.taps(pulse).map(tap => if tap >= 12_000 and tap % 1200 == 0 { tap + 60 } else { tap })
  expect Marks(report_of(pulse, taps)).drift == 60
}

test "wobble alone seldom makes the beat lean" {
  var rng = random.new(3), leaned = 0
  for _ in 0..100 {
    hits = eighths.strokes(:wash, :spin)
      .map(slot => Hit { slot, error: slot % 4 * 30 + (20.0 * rng.normal()).to_int_clamped() })
    if beat_lean(eighths, hits, Apart {}, :followed).size != 0 { leaned += 1 }
  }

  expect leaned <= 3
}
