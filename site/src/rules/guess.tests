import random
import ./delay { usual_delay }
import ./pattern { Pattern, presets }
import ./plan { Plan }
import ./player { Player, PresetPlan }

const eighths = Plan { pattern: :eighths, tempo: 100, soak_bars: 2 }

test "the rough estimate finds a delay, even if the first strokes are missed" {
  plan = Plan { ..eighths, pattern: presets[each(0..5)] }
  delay = each(-60, 0, 170)
  expect rough_delay(plan, Player { delay }.taps(plan)[each(0, 1, 5)..], usual_delay) == delay
}

test "a delay of a whole eighth is found by the pulse, and then known for the eighths" {
  pulse = Plan { ..eighths, pattern: :pulse }
  expect rough_delay(pulse, Player { delay: 320 }.taps(pulse), usual_delay) == 320
  expect rough_delay(eighths, Player { delay: 310 }.taps(eighths), 320) == 310
}

test "no one missed stroke moves the guess, even at the ends of the range and with a swing" {
  plan = Plan { pattern: presets[each(0..5)], tempo: each(70, 130), soak_bars: 2 }
  slot = plan.time_of(1)
  ends = if plan.pattern == :eighths { [52 - slot, 48 + slot] } else { [2 - slot, 3 * slot - 2] }
  delay = ends[each(0, 1)]
  swing = if plan.pattern == :eighths { each(0, 2 * slot / 3) } else { 0 }
  for missed in plan.strokes(:wash, :soak) {
    taps = Player { delay, swing, missed_slots: [missed] }.taps(plan)
    expect rough_delay(plan, taps, usual_delay) == delay
  }
}

test "a few stray taps in the wash don't move the guess" {
  plan = Plan { ..eighths, pattern: presets[each(0..5)] }
  taps = Player { delay: 40, strays: [2500, 4000, 7600, 11_500] }.taps(plan)
  expect rough_delay(plan, taps, usual_delay) == 40
}

// The missed-stroke proof takes this as given for the uneven parts.
test "the guess lies among a tidy player's errors, with up to a quarter of the wash missed" (
  plan: PresetPlan,
  seed: u32,
) {
  var rng = random.new(seed), slots = plan.strokes(:wash, :soak)
  for _ in 0..rng.below(slots.size / 4 + 1) { slots.remove(rng.below(slots.size)) }

  spread = plan.gap() / 3
  least = rng.below(plan.time_of(4) - spread) - plan.time_of(1)
  taps = (slots + plan.strokes(:soak, :spin)).map(
    slot => plan.time_of(slot) + least + rng.below(spread + 1)
  )
  expect least <= rough_delay(plan, taps, least) <= least + spread
}
