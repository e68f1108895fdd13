import ./pattern { Pattern }
import ./plan { Plan }

const eighths = Plan { pattern: :eighths, tempo: 100, soak_bars: 2 }

fn late_taps(plan: Plan, delay: Int) -> List<Int> {
  plan.strokes(:wash, :spin).map(slot => plan.time_of(slot) + delay)
}

test "the rough estimate finds a delay, even if the first strokes are missed" {
  plan = Plan { ..eighths, pattern: Pattern.all[each(0..5)] }
  delay = each(-60, 0, 170)
  expect rough_delay(plan, late_taps(plan, delay)[each(0, 1, 5)..], usual_delay) == delay
}

test "a delay of a whole eighth is found by the pulse, and then known for the eighths" {
  pulse = Plan { ..eighths, pattern: :pulse }
  expect rough_delay(pulse, late_taps(pulse, 320), usual_delay) == 320
  expect rough_delay(eighths, late_taps(eighths, 310), 320) == 310
}

test "the delay is the middle error on the beat, whatever the offbeats and the silence do" {
  errors = [(16, 200), (18, 140), (20, 38), (22, 140), (24, 40), (26, 140), (80, -90), (84, -95)]
  corrected = remove_delay(eighths, errors.map(((slot, error)) => Hit { slot, error }))
    else panic("there are three samples")
  expect corrected.delay == 40
  expect corrected.hits.map(hit => hit.error) == [160, 100, -2, 100, 0, 100, -130, -135]
}

expect remove_delay(eighths, [Hit { slot: 16, error: 0 }, Hit { slot: 20, error: 0 }]) is none
