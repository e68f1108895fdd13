import ../music/show
import ../rules/plan { Plan }

test "once its last note has died away, nothing moves until the band returns" (plan: Plan) {
  round = show.round(plan)
  settled = plan.start_of(:soak) + bounce_ms
  still = pose_at(round, plan.start_of(:spin) - 1)
  for time in settled..plan.start_of(:spin) by 170 { expect pose_at(round, time) == still }

  expect still.is_soaking and pose_at(round, plan.start_of(:spin)).bounce(:machine) > 0.8
}
