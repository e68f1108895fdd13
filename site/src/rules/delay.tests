import random
import ./plan { Plan, Tempo }
import ./player { PresetPlan, wandering }

const eighths = Plan { pattern: :eighths, tempo: 100, soak_bars: 2 }

test "the delay is the middle error on the beat, whatever the offbeats and the silence do" {
  errors = [(16, 200), (18, 140), (20, 38), (22, 140), (24, 40), (26, 140), (80, -90), (84, -95)]
  taps = errors.map(((slot, error)) => eighths.time_of(slot) + error)
  expect estimate(eighths, errors.map(((slot, error)) => Hit { slot, error })) == 40
  times = tally.counted(eighths, taps, 40, :spin)
  expect List.filled_by(times.size, i => times[i] - eighths.time_of(errors[i].0))
    == [160, 100, -2, 100, 0, 100, -130, -135]
}

expect estimate(eighths, [Hit { slot: 16, error: 0 }, Hit { slot: 20, error: 0 }]) is none

test "nothing that's tapped in the silence moves the delay" (plan: PresetPlan, times: List<u16>) {
  with_band = wandering(plan, times.size).times()[..plan.strokes(:wash, :soak).size]
  alone = times.map(time => plan.start_of(:soak) + 70 + Int(time) % 3000).sorted()
  expect measure(plan, with_band.list() + alone, 50) == measure(plan, with_band, 50)
}

// The time from one tap to the next, as a share of the beat.
type PercentOfBeat = Int where 15 <= it <= 90 or 115 <= it <= 300

test "a delay isn't trusted if the wash was tapped at some other rate than the pulse" (
  tempo: Tempo,
  percent: PercentOfBeat,
  first: u8,
) {
  plan = Plan { pattern: :pulse, tempo, soak_bars: 2 }
  apart = plan.time_of(4) * percent / 100
  taps = List.filled_by(plan.start_of(:spin) / apart, i => 4 * Int(first) + i * apart)
  if measure(plan, taps, usual_delay) is some(late) { expect not is_trusted(plan, taps, late) }
}

test "a rough but honest wash of Cottons is trusted, whatever follows it" (
  tempo: Tempo,
  seed: u32,
  silence: List<u16>,
) {
  plan = Plan { pattern: :pulse, tempo, soak_bars: 2 }
  var rng = random.new(seed)
  var taps = plan.strokes(:wash, :soak).map(slot => plan.time_of(slot) + 260 + rng.below(51))
  for _ in 0..4 { taps.remove(rng.below(taps.size)) }
  for _ in 0..2 { taps.push(taps[rng.below(taps.size)] + 20) }
  taps += silence.map(time => plan.start_of(:soak) + 400 + Int(time))

  late = measure(plan, taps.sorted(), usual_delay) else panic("the wash was played")
  expect is_trusted(plan, taps, late)
}
