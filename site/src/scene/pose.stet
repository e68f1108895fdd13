// All that the picture of the laundry room depends on.
import ../music/score { Musician }

// A musician's bounce is from 0 to 1. `sway` goes from -1 to 1, and `drum_turn` is in degrees.
pub data Pose {
  display: Text = "Ready",
  bounces: Map<Musician, F64> = Map(),
  sway: F64 = 0.0,
  drum_turn: F64 = 0.0,
  sounding_slot: Int? = none,
  is_soaking: Bool = false,
}

pub fn Pose.bounce(self, musician: Musician) -> F64 { @bounces.get(musician) else 0.0 }
