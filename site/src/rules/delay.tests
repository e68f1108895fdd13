import ./plan { Plan }

const eighths = Plan { pattern: :eighths, tempo: 100, soak_bars: 2 }

test "the delay is the middle error on the beat, whatever the offbeats and the silence do" {
  errors = [(16, 200), (18, 140), (20, 38), (22, 140), (24, 40), (26, 140), (80, -90), (84, -95)]
  corrected = remove_delay(eighths, errors.map(((slot, error)) => Hit { slot, error }))
    else panic("there are three samples")
  expect corrected.delay == 40
  expect corrected.hits.map(hit => hit.error) == [160, 100, -2, 100, 0, 100, -130, -135]
}

expect remove_delay(eighths, [Hit { slot: 16, error: 0 }, Hit { slot: 20, error: 0 }]) is none
