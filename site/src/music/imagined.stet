// The band as the player imagined it: the silence filled in, with time bent to pass through their
// taps.
import ../rules/pattern { slots_per_bar, slots_per_beat }
import ../rules/report { Report }
import ../rules/timing { Habit }
import ./score { Note }

// Every habit is heard, unless there's an `only`. The beeps mark the real band's beat.
pub data Mix { only: Habit? = none, has_beeps: Bool = false }

// The real band plays a bar on each side, so that its return can be heard against the imagined one.
// If the player stopped early, it all ends at their last tap.
pub fn notes(round: Report, mix: Mix) -> List<Note> {
  plan = round.plan
  (soak, spin) = (plan.first_slot(:soak), plan.first_slot(:spin))
  bends = bends_of(round, mix.only)

  var played = score.groove(plan, soak - slots_per_bar, soak)
  end = if round.has_stopped_early { round.last_tap().slot + 1 } else { spin }
  for slot in soak..end {
    played += score.band_notes(plan.pattern, slot, plan.time_of(slot) + offset_at(bends, slot))
    if mix.has_beeps and slot % slots_per_beat == 0 {
      played.push(Note { time: plan.time_of(slot), voice: :high_beep })
    }
  }

  if not round.has_stopped_early {
    played += score.last_hit(plan.time_of(spin) + offset_at(bends, spin))
    played += score.groove(plan, spin, spin + slots_per_bar)
    played += score.last_hit(plan.time_of(spin + slots_per_bar))
  }

  played.sorted_by(note => note.time)
}

// How many milliseconds late the imagined band is at one slot.
type Bend { slot: Int, offset: F64 }

fn bends_of(round: Report, only: Habit?) -> List<Bend> {
  tapped = round.timing.splits.map(split => Bend {
    slot: split.slot,
    offset: only.map(habit => split.share(habit)) else split.error(),
  })

  landing = round.landing() else return tapped
  offset = if only is none or only == :drift { landing } else { 0.0 }
  tapped + [Bend { slot: round.plan.first_slot(:spin), offset }]
}

// Between two taps, the band's notes are spread evenly.
fn offset_at(bends: [Bend], slot: Int) -> Int {
  next = bends.partition_point(bend => bend.slot < slot)
  (from, to) = (bends[max(0, next - 1)], bends[next])
  share = if next == 0 { 1.0 } else { F64(slot - from.slot) / F64(to.slot - from.slot) }
  (from.offset + share * (to.offset - from.offset)).round().to_int_clamped()
}
