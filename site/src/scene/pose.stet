// All that the picture of the laundry room depends on.
import math { tau }
import ../music/score { Musician, Note }
import ../music/show { Show }
import ../rules/pattern { slots_per_bar, slots_per_beat }

const bounce_ms = 220

// A musician's bounce is from 0 to 1. `position` is how many slots the band has got through.
pub data Pose {
  display: Text = "Ready",
  bounces: Map<Musician, F64> = Map(),
  position: F64 = 0.0,
  sounding_slot: Int? = none,
  is_soaking: Bool = false,
}

pub fn Pose.bounce(self, musician: Musician) -> F64 { @bounces.get(musician) else 0.0 }

// The band leans from -1 to 1 and back every two beats.
pub fn Pose.sway(self) -> F64 { (tau * @position / F64(2 * slots_per_beat)).sin() }

pub fn Pose.drum_degrees(self) -> F64 { 360.0 * @position / F64(slots_per_bar) }

// The band moves only to the notes that it has just played, so in a silence it gives nothing away.
pub fn pose_at(show: Show, time: Int) -> Pose {
  recent = show.notes.filter(note => time - bounce_ms < note.time <= time)
  is_soaking = show.kind == :round and show.plan.phase_at(time) == :soak
  var pose = Pose { display: display_at(show, time), position: position_at(show, time), is_soaking }
  for note in recent {
    fade = 1.0 - F64(time - note.time) / F64(bounce_ms)
    pose.bounces[note.voice.musician] = fade * fade * F64(note.loudness) / 9.0
    if note.voice == :clave {
      pose.sounding_slot = note.slot.map(slot => slot % slots_per_bar)
    }
  }

  pose
}

// The band runs on for at most one slot after its latest note.
fn position_at(show: Show, time: Int) -> F64 {
  latest = show.notes.last_where(note => note.time <= time and note.slot is not none)
  some(Note { time: struck, slot: some(slot), .. }) = latest else return 0.0
  F64(slot) + min(1.0, F64(time - struck) / F64(show.plan.time_of(1)))
}

fn display_at(show: Show, time: Int) -> Text {
  phase = show.plan.phase_at(time)
  match show.kind {
    :preview => "Listen"
    :replay(_) => "Replay"
    :round if phase == :fill and time >= 0 => "{show.notes.count(note => note.time <= time)}"
    :round => phase.title
  }
}
