// Decides whether a round is too uneven for a slip to be read.
//
// The report's wobble can't say. It's what is left once the taps have been matched and the drift
// drawn, and false slips make heavy wobble look light. So this goes by the gaps between taps, and
// compares each with the same gap in the other bars, which leaves out any lilt.
import ./pattern { slots_per_bar }
import ./plan { Plan }
import ./tally { Hit, Tally }

// Wobble of over this share of a sixteenth starts to pass for slips.
const most_wobble = 0.25

// It takes this many gaps to judge by. A soak that has fewer makes them up from the end of the
// wash.
const fewest_gaps = 40

// A few gaps can be uneven by chance, so they're averaged with this many exact ones.
const spare_gaps = 4

// The player's tempo at a gap is the median over this many gaps each way.
const tempo_reach = 6

// The gap that ends on the stroke at `slot` was `error` milliseconds too long.
type Gap { slot: Int, slots: Int, error: F64 }

// `found` has the round's taps, matched with any slips followed.
pub fn hides_slips(plan: Plan, found: Tally) -> Bool {
  all = at_own_tempo(gaps_between(with_strays(plan, found)))
  gaps = all.last_items(max(fewest_gaps, all.count(gap => gap.slot >= plan.first_slot(:soak))))
  sixteenth = F64(plan.time_of(1))

  // Wobble can come and go in a long soak, so it's also judged around whatever could be a slip.
  var stretches: List<List<Gap>> = [gaps.list()]
  for i, gap in gaps {
    if gap.error.abs() <= sixteenth { continue }
    to = max(fewest_gaps, i + fewest_gaps / 2)
    stretches.push(gaps.first_items(to).last_items(fewest_gaps).list())
  }

  stretches.any(stretch => wobble(stretch, sixteenth) > most_wobble * sixteenth)
}

// The worst of the wobble is matched as misses with strays beside them, so those are paired up.
fn with_strays(plan: Plan, found: Tally) -> List<Hit> {
  var taps = List<Hit>()
  for i, hit in found.hits {
    taps.push(hit)
    next = found.hits.get(i + 1) else break
    (from, to) = (plan.time_of(hit.slot) + hit.error, plan.time_of(next.slot) + next.error)
    strays = found.strays.filter(time => from < time < to)
    for j, slot in plan.pattern.slots(hit.slot + 1, next.slot).first_items(strays.size) {
      taps.push(Hit { slot, error: strays[j] - plan.time_of(slot) })
    }
  }

  taps
}

fn gaps_between(taps: [Hit]) -> List<Gap> {
  var gaps = List<Gap>()
  for i in 1..taps.size {
    (from, to) = (taps[i - 1], taps[i])
    gaps.push(Gap { slot: to.slot, slots: to.slot - from.slot, error: F64(to.error - from.error) })
  }

  gaps
}

// A change of tempo would make a gap differ from bar to bar too.
fn at_own_tempo(gaps: [Gap]) -> List<Gap> {
  List.filled_by(gaps.size, i => {
    near = gaps[max(0, i - tempo_reach)..min(gaps.size, i + tempo_reach + 1)]
    slope = near.map(gap => gap.error / F64(gap.slots)).sorted()[near.size / 2]
    Gap { ..gaps[i], error: gaps[i].error - slope * F64(gaps[i].slots) }
  })
}

// One tap's standard deviation. No two gaps count as differing by more than `most`, so that a slip
// or a fumble adds little.
fn wobble(gaps: [Gap], most: F64) -> F64 {
  var squares = 0.0, compared = spare_gaps
  for _, alike in gaps.group_by(gap => (gap.slot % slots_per_bar, gap.slots)) {
    if alike.size == 1 { continue }
    for gap in alike {
      differences = alike.map(other => min((gap.error - other.error).abs(), most))
      squares += differences.sum(it => it * it) / F64(alike.size - 1)
      compared += 1
    }
  }

  // The difference between two gaps has the variance of four taps.
  (squares / F64(4 * compared)).sqrt()
}
