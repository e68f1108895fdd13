import random
import ./player { OwnPlan, Playing, report_by, scattered, since, soak_bar, soak_start }
import ./plan { Tempo }

fn is_too_uneven(playing: Playing) -> Bool {
  times = playing.cut_off().times().map(time => time - playing.delay)
  hides_slips(playing.plan, tally.sort_out(playing.plan, times))
}

expect not is_too_uneven(Playing {
  plan: Plan { pattern: :pulse, tempo: 100, soak_bars: 2 },
  delay: 50,
  taps: [],
})

test "the line is at about a quarter of a sixteenth" {
  set_time_limit(120s)
  (tempo, light, heavy): (Tempo, Int, Int) = each((70, 36, 75), (100, 25, 52), (130, 19, 40))
  plan = Plan { pattern: :telecoteco, tempo, soak_bars: 8 }
  var rng = random.new(1)
  for _ in 0..20 {
    expect not is_too_uneven(Playing(plan, _ => scattered(edit rng, light)))
    expect is_too_uneven(Playing(plan, _ => scattered(edit rng, heavy)))
  }
}

test "a slip, a lean and a change of tempo don't add up to wobble, in any rhythm" (
  drawn: OwnPlan,
  moments: (u8, u8),
  leaning_slot: u8,
) {
  plan = drawn.plan()
  (slip, change) =
    (soak_start + moments.0 % (16 * plan.soak_bars), soak_start + moments.1 % (16 * plan.soak_bars))
  hits = plan.strokes(:wash, :spin).map(slot => Hit {
    slot,
    error: (if slot >= slip { plan.time_of(3) } else { 0 })
      + (if slot % 16 == leaning_slot % 16 { plan.time_of(1) / 2 } else { 0 })
      + plan.time_of(since(change, slot)) / 5,
  })

  expect not hides_slips(plan, Tally { hits, strays: [] })
}

test "a rough wash hides no slip in a long soak that's tight" {
  plan = Plan { pattern: :telecoteco, tempo: 100, soak_bars: 8 }
  var rng = random.new(1)
  round = report_by(plan, slot => if slot < soak_start {
    scattered(edit rng, 45)
  } else if slot < soak_bar(7) {
    0
  } else {
    300
  })

  expect round.landing()?.is_near(300.0, 30.0) == true
}

test "a round that's too uneven is read with no slip, even if it had one" {
  set_time_limit(120s)
  plan = Plan { pattern: each(:pulse, :tresillo, :telecoteco), tempo: 100, soak_bars: 8 }
  var rng = random.new(1), uneven = 0
  for _ in 0..20 {
    playing = Playing(
      plan,
      slot => scattered(edit rng, 60) + (if slot >= soak_bar(5) { 280 } else { 0 }),
    ).cut_off()
    round = playing.report()
    times = tally.counted(plan, playing.times(), round.delay, :spin)

    // So few taps as the pulse has can come out fairly even by chance.
    if not hides_slips(plan, tally.sort_out(plan, times)) { continue }
    uneven += 1
    expect round.hits == tally.sort_out(plan, times, may_slip: false).hits

    // A jump in the drift would be left out of its heading.
    expect round.timing.heading == round.timing.slope
  }

  expect uneven >= if plan.pattern == :pulse { 19 } else { 20 }
}
