// Keeps a change of swing, as the band stops, from passing for drift.
//
// A delay of more than half a stroke makes the eighths' "&" look like the beat, and nothing in the
// wash can show that: the taps are those of someone who left out the first stroke. So drift mustn't
// depend on which is which. The pulse has only moved as far as both of them have.
import ./leaning { Apart }
import ./median { median }
import ./plan { Plan }
import ./tally { Hit }
import ./timing { SharedLean }

// How late the beat's stroke became when the band stopped, without the pulse.
pub fn beat_lean(plan: Plan, hits: [Hit], known_apart: Apart) -> SharedLean {
  if plan.pattern != :eighths { return SharedLean {} }
  (soak, spin) = (plan.first_slot(:soak), plan.first_slot(:spin))

  // Under such a delay, the silence's first stroke may really be the last of the wash.
  parts = timing.separate(
    plan,
    hits.filter(hit => soak < hit.slot < spin),
    known_apart: known_apart,
  ) else return SharedLean {}
  offbeats = hits.filter(
    hit => hit.slot < soak and plan.pattern.place(hit.slot) != 0 and not parts.apart.has(hit.slot)
  )
  if offbeats.is_empty() { return SharedLean {} }

  change = parts.swing() - F64(median(offbeats.map(hit => hit.error)))
  chance = parts.wobble * (2.0 / F64(offbeats.size) + 4.0 / F64(parts.splits.size)).sqrt()
  if not timing.stands_out(change, chance) { return SharedLean {} }

  first = parts.splits[0]
  beat_moved = first.drift - parts.slope * F64(first.slot - soak)
  pulse_moved = in_common(beat_moved, beat_moved + change)
  first_leans = hits.any(
    hit => hit.slot == soak
      and (F64(hit.error) - beat_moved).abs() < (F64(hit.error) - pulse_moved).abs()
  )

  SharedLean {
    size: (beat_moved - pulse_moved).round().to_int_clamped(),
    from_slot: if first_leans { soak } else { soak + 1 },
  }
}

// The part of two moves that they share, which is nothing if they go opposite ways.
fn in_common(a: F64, b: F64) -> F64 { (0.0).clamp(min(a, b), max(a, b)) }
