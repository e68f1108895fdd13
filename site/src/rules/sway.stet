// Keeps a swing that changes during the silence from passing for drift. One that changes as the
// band stops leaves no trace within the silence, and is swing.stet's job.
//
// Where there's a stroke on every beat, the beats show the pulse by themselves. If other strokes
// don't keep one lean against them, those are said to sway, and the drift isn't drawn through them.
import ./chance { stands_out, unevenness }
import ./curve
import ./leaning { Apart }
import ./lines { grouped, untilted }
import ./pattern { slots_per_bar, slots_per_beat }
import ./plan { Plan }
import ./tally { Hit }
import ./turns { Turn }

// Fewer taps than this can't show a pulse, or tell a fumble from a change of swing.
const fewest_taps = 4

// The beats say nothing of the pulse this many slots away.
const reach = 2 * slots_per_beat

// A stretch of taps has to stand out by this many standard errors, since every stretch gets a
// chance to by luck, and by more milliseconds than rounding could explain.
const standard_errors = 3.75
const faintest = 2.0

// What looks like the beat usually is, so it's allowed this many times the wobble.
const benefit_of_doubt = 1.5

// How many milliseconds each hit that sways is from the pulse and its average lean, by its slot.
// `turned` has the turns that best fit all of the hits.
pub fn find(plan: Plan, hits: [Hit], turned: [Turn], apart: Apart) -> Map<Int, Int> {
  var sways = Map<Int, Int>()
  part = plan.pattern
  strokes = part.slots(0, slots_per_bar)
  if strokes.count(slot => slot % slots_per_beat == 0) < 4 or strokes.size == 4 { return sways }

  groups = grouped(part, hits, apart)
  anchor = groups.get(leaning.anchor_of(part, apart)) else return sways
  if anchor.size < fewest_taps { return sways }

  beats = if part.repeats_within_beat() { true_beats(groups.values(), apart) } else { anchor }
  pulse = curve.through(beats.map(hit => (hit.slot, F64(hit.error))))
  wobble = pulse.scatter(also_fitted: 0)

  // The curve rounds off a turn, and that's no sway if every stroke took the turn with the beats.
  on_beat = hits.filter(hit => hit.slot % slots_per_beat == 0)
  if groups.all((_, group) => is_level(errors(turns.undo(turned, group)), wobble))
      and (turned.is_empty() or not turns.find(plan, on_beat, :ignored).is_empty()) {
    return sways
  }

  for _, group in groups {
    if place_of(group) == place_of(beats) { continue }
    near = group.filter(hit => beats.any(beat => (beat.slot - hit.slot).abs() < reach))
    leans = near.map(hit => F64(hit.error) - height_at(hit.slot, beats, pulse.heights))
    if is_level(leans, wobble) { continue }

    lilt = average_lean(leans, wobble)
    for i, hit in near { sways[hit.slot] = (leans[i] - lilt).round().to_int_clamped() }
  }

  sways
}

// In a part that repeats within a beat, a long delay makes another place look like the beat. So
// there it's whichever keeps the band's tempo, or else one of its own, or else looks like the beat.
fn true_beats(groups: [List<Hit>], apart: Apart) -> List<Hit> {
  places = groups.filter(group => group.size >= fewest_taps and not apart.has(group[0].slot))
  wobble =
    places.map(group => unevenness(untilted(group), 1)).min() else panic("the beat was tapped")
  places.min_by(group => {
    allowed = if place_of(group) == 0 { benefit_of_doubt * wobble } else { wobble }
    (not is_level(errors(group), allowed), not is_level(untilted(group), allowed), place_of(group))
  }) else panic("the beat was tapped")
}

// Whether no stretch of the values is further from their mean than such a wobble would put it.
fn is_level(values: [F64], wobble: F64) -> Bool {
  average = mean(values)
  for from in 0..values.size {
    var total = 0.0
    for i, value in values[from..].first_items(values.size / 2) {
      total += value - average
      doubt = wobble * (1.0 / F64(i + 1) - 1.0 / F64(values.size)).sqrt()
      if total.abs() / F64(i + 1) > max(faintest, standard_errors * doubt) { return false }
    }
  }

  true
}

// It's nothing unless it stands out from the beats' wobble and the leans' own. One fumble is left
// out of it, and their largest step is taken to be the swing's change.
fn average_lean(leans: [F64], wobble: F64) -> F64 {
  var rest = leans.list()
  rest.remove(leans.find_max_by(lean => (lean - mean(leans)).abs()) else panic("there are leans"))
  has_enough = leans.size >= fewest_taps
  usual = if has_enough and is_level(rest, wobble) { rest } else { leans.list() }

  var squares = List.filled_by(usual.size - 1, i => (usual[i + 1] - usual[i]).powi(2)).sorted()
  if has_enough { _ = squares.pop() }
  doubt = ((mean(squares) / 2.0 + wobble * wobble) / F64(usual.size)).sqrt()
  if stands_out(mean(usual), doubt) { mean(usual) } else { 0.0 }
}

// The pulse runs straight between two beats, and on beyond the first and the last.
fn height_at(slot: Int, beats: [Hit], heights: [F64]) -> F64 {
  next = beats.partition_point(beat => beat.slot < slot).clamp(1, beats.size - 1)
  (from, to) = (beats[next - 1].slot, beats[next].slot)
  heights[next - 1] + (heights[next] - heights[next - 1]) * F64(slot - from) / F64(to - from)
}

fn place_of(group: [Hit]) -> Int { group[0].slot % slots_per_beat }

fn errors(hits: [Hit]) -> List<F64> { hits.map(hit => F64(hit.error)) }

fn mean(values: [F64]) -> F64 { values.sum() / F64(values.size) }
