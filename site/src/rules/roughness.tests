import random
import ./player { OwnPlan, report_of, scattered, taps_by }
import ./plan { Tempo }

// The taps are as `taps_by` gives them, with their delay.
fn is_too_uneven(plan: Plan, taps: [Int]) -> Bool {
  hides_slips(plan, tally.sort_out(plan, taps.map(tap => tap - 50)))
}

expect not is_too_uneven(Plan { pattern: :pulse, tempo: 100, soak_bars: 2 }, [])

test "the line is at about a quarter of a sixteenth" {
  set_time_limit(120s)
  (tempo, light, heavy): (Tempo, Int, Int) = each((70, 36, 75), (100, 25, 52), (130, 19, 40))
  plan = Plan { pattern: :telecoteco, tempo, soak_bars: 8 }
  var rng = random.new(1)
  for _ in 0..20 {
    expect not is_too_uneven(plan, taps_by(plan, _ => scattered(edit rng, light)))
    expect is_too_uneven(plan, taps_by(plan, _ => scattered(edit rng, heavy)))
  }
}

test "a slip, a lean and a change of tempo don't add up to wobble, in any rhythm" (
  drawn: OwnPlan,
  moments: (u8, u8),
  leaning_slot: u8,
) {
  plan = drawn.plan()
  (slip, change) = (80 + moments.0 % (16 * plan.soak_bars), 80 + moments.1 % (16 * plan.soak_bars))
  hits = plan.strokes(:wash, :spin).map(slot => Hit {
    slot,
    error: (if slot >= slip { plan.time_of(3) } else { 0 })
      + (if slot % 16 == leaning_slot % 16 { plan.time_of(1) / 2 } else { 0 })
      + plan.time_of(max(0, slot - change)) / 5,
  })

  expect not hides_slips(plan, Tally { hits, strays: [] })
}

test "a rough wash hides no slip in a long soak that's tight" {
  plan = Plan { pattern: :telecoteco, tempo: 100, soak_bars: 8 }
  var rng = random.new(1)
  taps = taps_by(plan, slot => if slot < 0 {
    scattered(edit rng, 45)
  } else if slot < 96 {
    0
  } else {
    300
  })

  expect report_of(plan, taps).landing()?.is_near(300.0, 30.0) == true
}

test "a round that's too uneven is read with no slip, even if it had one" {
  set_time_limit(120s)
  plan = Plan { pattern: each(:pulse, :tresillo, :telecoteco), tempo: 100, soak_bars: 8 }
  var rng = random.new(1), uneven = 0
  for _ in 0..20 {
    taps = taps_by(plan, slot => scattered(edit rng, 60) + (if slot >= 64 { 280 } else { 0 }))
    round = report_of(plan, taps)
    times = tally.counted(plan, taps, round.delay, :spin)

    // So few taps as the pulse has can come out fairly even by chance.
    if not hides_slips(plan, tally.sort_out(plan, times)) { continue }
    uneven += 1
    expect round.hits == tally.sort_out(plan, times, may_slip: false).hits

    // A jump in the drift would be left out of its heading.
    expect round.timing.heading == round.timing.slope
  }

  expect uneven >= if plan.pattern == :pulse { 19 } else { 20 }
}
