import ./pattern { Pattern, presets }

const plan = Plan { pattern: :offbeats, tempo: 100, soak_bars: 3 }

expect Phase.all.map(phase => plan.start_of(phase)) == [0, 2400, 12_000, 19_200, 24_000]
expect plan.phase_at(-200) == :fill
expect plan.phase_at(11_999) == :wash
expect plan.phase_at(12_000) == :soak
expect plan.strokes(:spin, :done) == [130, 134, 138, 142, 146, 150, 154, 158]
expect presets.map(pattern => Plan { ..plan, pattern }.gap()) == [600, 300, 600, 300, 150]

test "a tempo whose slots aren't whole milliseconds still has its beats in a minute" {
  expect Plan { ..plan, tempo: 70 }.time_of(70 * 4) == 60_000
}

test "no two strokes are closer than the plan's gap" (any_plan: Plan) {
  times = any_plan.strokes(:wash, :done).map(slot => any_plan.time_of(slot))
  for i in 1..times.size { expect times[i] - times[i - 1] >= any_plan.gap() }
}
