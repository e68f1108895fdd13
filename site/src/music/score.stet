// What the band plays, and when.
import ../rules/pattern { Pattern, slots_per_bar, slots_per_beat }
import ../rules/plan { Plan }

pub type Musician = machine | powder | bucket | bottles | duck | socks | panel | player

// A groove has a digit for each slot, which is how hard the voice is played there.
pub table Voice | musician: Musician | groove: Str {
  low_thump     | :machine           | "0000900000039040"
  high_thump    | :machine           | "8003000080000003"
  shaker        | :powder            | "7335733573357335"
  tamborim      | :bucket            | "0000600500006050"
  high_bell     | :bottles           | "6050000000500000"
  low_bell      | :bottles           | "0000600060000600"
  high_squeak   | :duck              | "0000000000600000"
  low_squeak    | :duck              | "0000000000000060"
  clave         | :socks             | "0000000000000000"
  beep          | :panel             | "0000000000000000"
  high_beep     | :panel             | "0000000000000000"
  whistle       | :panel             | "0000000000000000"
  drip          | :player            | "0000000000000000"
}

// Loudness goes up to 9. The band's notes say which slot they're for.
pub data Note { time: Int, voice: Voice, loudness: Int = 9, slot: Int? = none }

// What the band plays in one slot, sounded at `time`. The clave plays the player's own part.
pub fn band_notes(part: Pattern, slot: Int, time: Int) -> List<Note> {
  var notes = List<Note>()
  for voice in Voice.all {
    loudness = Int(voice.groove[slot.floor_mod(slots_per_bar)] - '0')
    if loudness > 0 { notes.push(Note { time, voice, loudness, slot }) }
  }

  if part.has_stroke(slot) { notes.push(Note { time, voice: :clave, slot }) }
  notes
}

// The band in strict time, from one slot up to but not including another.
pub fn groove(plan: Plan, from: Int, to: Int) -> List<Note> {
  var notes = List<Note>()
  for slot in from..to {
    notes.append(band_notes(plan.pattern, slot, plan.time_of(slot)))
  }

  notes
}

// Every score is in order of time.
pub fn round(plan: Plan) -> List<Note> {
  (soak, spin, done) = (plan.first_slot(:soak), plan.first_slot(:spin), plan.first_slot(:done))

  // As in a samba school, the whistle calls the break.
  warning =
    [2, 1].map(beats => Note { time: plan.time_of(soak - beats * slots_per_beat), voice: :whistle })
  wash = groove(plan, plan.first_slot(:wash), soak) + warning
  (count_in(plan) + wash + groove(plan, spin, done) + last_hit(plan.time_of(done))).sorted_by(
    note => note.time
  )
}

fn count_in(plan: Plan) -> List<Note> {
  List.filled_by(4, beat => Note {
    time: plan.time_of(beat * slots_per_beat),
    voice: if beat == 0 { :high_beep } else { :beep },
  })
}

pub fn last_hit(time: Int) -> List<Note> {
  [Voice.low_thump, :tamborim, :high_bell, :low_bell, :shaker].map(voice => Note { time, voice })
}
