// Keeps a change of swing, as the band stops, from passing for drift. One that comes later in the
// silence is sway.stet's job.
//
// A delay of more than half a stroke makes the eighths' "&" look like the beat, and nothing in the
// wash can show that: the taps are those of someone who left out the first stroke. So drift mustn't
// depend on which is which. The pulse has only moved as far as both of them have. The same goes for
// any part that repeats within a beat.
import ./chance { stands_out }
import ./leaning { Apart }
import ./median { median }
import ./pattern { slots_per_beat }
import ./plan { Plan }
import ./slips { Slips }
import ./tally { Hit }
import ./timing { SharedLean, Timing }

// How late the beat's stroke became when the band stopped, without the pulse.
pub fn beat_lean(plan: Plan, hits: [Hit], known_apart: Apart, slips: Slips) -> SharedLean {
  part = plan.pattern
  if not part.repeats_within_beat() { return SharedLean {} }
  (soak, spin) = (plan.first_slot(:soak), plan.first_slot(:spin))

  // Under such a delay, the strokes before this slot may really be the last of the wash.
  sure = soak + slots_per_beat - part.shortest_gap()
  alone = hits.filter(hit => sure <= hit.slot < spin)
  parts = timing.separate(plan, alone, slips, known_apart: known_apart) else return SharedLean {}

  first = parts.splits[0]
  beat_moved = first.drift - parts.slope * F64(first.slot - soak)
  var pulse_moved = beat_moved
  for place in part.slots(part.anchor() + 1, slots_per_beat) {
    pulse_moved = in_common(pulse_moved, beat_moved + change_at(plan, hits, parts, place))
  }

  // The lean starts wherever it best fits the strokes that are in doubt.
  size = beat_moved - pulse_moved
  doubtful = hits.filter(hit => soak <= hit.slot < sure)
  from_slot = List.filled_by(sure - soak + 1, i => sure - i).min_by(from => doubtful.sum(hit => {
    moved = if hit.slot >= from { beat_moved } else { pulse_moved }
    (F64(hit.error) - moved - parts.lean_of_place(part.place(hit.slot))).abs()
  }))

  SharedLean { size: size.round().to_int_clamped(), from_slot: from_slot else sure }
}

// How much more the strokes at a place leaned in the silence than in the wash, if that stands out.
fn change_at(plan: Plan, hits: [Hit], parts: Timing, place: Int) -> F64 {
  with_band = hits.filter(
    hit => hit.slot < plan.first_slot(:soak)
      and plan.pattern.place(hit.slot) == place
      and not parts.apart.has(hit.slot)
  )
  if with_band.is_empty() { return 0.0 }

  change = parts.lean_of_place(place) - F64(median(with_band.map(hit => hit.error)))
  at_each_place = F64(parts.splits.size * plan.pattern.shortest_gap()) / F64(slots_per_beat)
  doubt = parts.jitter * (2.0 / F64(with_band.size) + 2.0 / at_each_place).sqrt()
  if stands_out(change, doubt) { change } else { 0.0 }
}

// The part of two moves that they share, which is nothing if they go opposite ways.
fn in_common(a: F64, b: F64) -> F64 { (0.0).clamp(min(a, b), max(a, b)) }
