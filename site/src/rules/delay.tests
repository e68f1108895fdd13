import ./plan { Plan }

const eighths = Plan { pattern: :eighths, tempo: 100, soak_bars: 2 }

test "the delay is the middle error on the beat, whatever the offbeats and the silence do" {
  errors = [(16, 200), (18, 140), (20, 38), (22, 140), (24, 40), (26, 140), (80, -90), (84, -95)]
  taps = errors.map(((slot, error)) => eighths.time_of(slot) + error)
  expect estimate(eighths, errors.map(((slot, error)) => Hit { slot, error })) == 40
  times = tally.counted(eighths, taps, 40, :spin)
  expect List.filled_by(times.size, i => times[i] - eighths.time_of(errors[i].0))
    == [160, 100, -2, 100, 0, 100, -130, -135]
}

expect estimate(eighths, [Hit { slot: 16, error: 0 }, Hit { slot: 20, error: 0 }]) is none
