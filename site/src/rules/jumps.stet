// Picks out the slips among the pulse's turns, so that the drift can jump there.
import ./pattern { slots_per_bar }
import ./plan { Plan }
import ./tally { Hit }
import ./turns { Turn }

// No change of tempo loses or gains more than this share of a slot.
const steepest_tempo = 0.33

// Gives a jump at each tap that slipped. `leans` has each hit's lilt.
pub fn find(plan: Plan, turned: [Turn], hits: [Hit], leans: [F64]) -> List<Turn> {
  if turned.is_empty() { return [] }
  slots = hits.map(hit => hit.slot)
  first = slots[0]
  steps = List.filled_by(
    slots[slots.size - 1] - first,
    i => turned.sum(turn => turn.at(first + i + 1) - turn.at(first + i)),
  )
  usual = steps.sorted_by(step => step)[steps.size / 2]
  sudden = steps.map(step => if (step - usual).abs() > steepest_tempo * F64(plan.time_of(1)) {
    step - usual
  } else {
    0.0
  })

  levels =
    List.filled_by(hits.size, i => F64(hits[i].error) - leans[i] - usual * F64(slots[i] - first))

  var found = List<Turn>()
  for i in 1..slots.size {
    size = sudden[slots[i - 1] - first..slots[i] - first].sum()
    if size != 0.0 and is_kept(slots, levels, i, size) {
      found.push(Turn { slot: slots[i], kind: :jump, size })
    }
  }

  found
}

// Turns can also fit a fumble or a swerve. In a slip, the taps themselves take the step to the one
// at `i`, and nearly all stay on their own side of it for a bar each way.
fn is_kept(slots: [Int], levels: [F64], i: Int, size: F64) -> Bool {
  from = slots.partition_point(slot => slot < slots[i] - slots_per_bar)
  to = slots.partition_point(slot => slot < slots[i] + slots_per_bar)
  if to == slots.size or (levels[i] - levels[i - 1]) / size < 0.5 { return false }

  // Before the silence, they were with the band.
  before = levels[from..i].list() + [0.0].first_items(if from == 0 { 1 } else { 0 })
  halfway = (levels[i - 1] + levels[i]) / 2.0
  5 * before.count(level => (level - halfway) / size > 0.0) <= before.size
    and 5 * levels[i..to].count(level => (level - halfway) / size < 0.0) <= to - i
}
