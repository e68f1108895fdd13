// Sorts a round's taps into those that were meant for a stroke and those that weren't.
import ./layout { Layout }
import ./matching
import ./pattern
import ./plan { Phase, Plan, due_grows }
import ./slips { Slips }

part proofs/tally

// A stroke that was tapped, and how many milliseconds late the tap was.
pub data Hit { slot: Int, error: Int }

pub spec fn Hit.time(self, plan: Plan) -> Int { plan.due(@slot) + @error }

// No stroke has two hits.
pub spec fn are_in_order(hits: [Hit]) -> Bool {
  every later in 0..hits.size {
    every earlier in 0..later { hits[earlier].slot < hits[later].slot }
  }
}

// `strays` has the times of the taps that matched nothing.
pub data Tally { hits: List<Hit>, strays: List<Int> }

// The taps from the wash up to the start of `until`, as they'd have been without the delay.
pub fn counted(plan: Plan, taps: [Int], delay: Int, until: Phase) -> List<Int> {
  claim result == between(
    taps.map(tap => tap - delay),
    plan.start_of(:wash) - plan.gap() / 2,
    plan.start_of(until),
  )
  claim if until == :spin {
    plan.in_silence(result) == plan.in_silence(taps.map(tap => tap - delay))
  }

  proof due_grows(plan, 16, 80, plan.pattern.shortest_gap())
  (from, to) = (plan.start_of(:wash) - plan.gap() / 2, plan.start_of(until))
  taps.map(tap => tap - delay).filter(time => from <= time < to)
}

pub spec fn between(times: [Int], from: Int, to: Int) -> [Int] {
  times.filter(time => from <= time < to)
}

// The taps were aimed at the slots in `meant`, which may skip any strokes, and each one's error is
// within a third of a gap of the one before.
pub spec fn keeps_to(plan: Plan, taps: [Int], meant: [Int]) -> Bool {
  meant.size <= taps.size
    and every slot in meant {
      16 <= slot < 2 * plan.first_slot(:spin) and plan.pattern.has_stroke(slot)
    }
    and every i in 1..meant.size {
      meant[i - 1] < meant[i]
        and 3 * ((taps[i] - plan.due(meant[i])) - (taps[i - 1] - plan.due(meant[i - 1]))).abs()
          <= plan.gap()
    }
}

pub spec fn is_tidy(plan: Plan, times: [Int], meant: [Int]) -> Bool {
  meant.size == times.size
    and keeps_to(plan, times, meant)
    and (times.is_empty() or 3 * (times[0] - plan.due(meant[0])).abs() <= plan.gap())
}

// The times are in order, and have no delay in them.
pub fn sort_out(plan: Plan, times: [Int], slips: Slips) -> Tally {
  // Each tap becomes one hit or one stray, and nothing else does.
  claim is_permutation(result.hits.map(hit => hit.time(plan)) + result.strays, times)
  claim are_in_order(result.hits)
  claim every hit in result.hits { plan.pattern.has_stroke(hit.slot) }
  claim every meant: List<Int> {
    if is_tidy(plan, times, meant) {
      result.hits.size == times.size
        and every i, hit in result.hits { hit.slot == meant[i] and hit.time(plan) == times[i] }
    }
  }

  // Someone who rushes runs out of the silence's strokes, so the part goes on well beyond them.
  slots = plan.pattern.slots(plan.first_slot(:wash), 2 * plan.first_slot(:spin))
  layout = Layout(plan, slots)
  pairs = matching.match_taps(times, layout, slips).pairs
  prove every meant: List<Int> {
    if is_tidy(plan, times, meant) {
      pairs.size == times.size and every i, pair in pairs {
        pair.tap == i and pair.stroke < slots.size and slots[pair.stroke] == meant[i]
      }
    }
  } by {
    is_tidy_to_matcher(plan, times, meant, slots, layout.times())
  }

  var hits = List<Hit>(), strays = List<Int>()
  for tap, time in times {
    invariant hits.size <= pairs.size
    invariant is_permutation(hits.map(hit => hit.time(plan)) + strays, times[..tap])
    invariant if pairs.size == times.size and every i, pair in pairs { pair.tap == i } {
      hits.size == tap and every i, hit in hits { hit.time(plan) == times[i] }
    }

    invariant every i in 0..hits.size {
      pairs[i].stroke < slots.size and hits[i].slot == slots[pairs[i].stroke]
    }

    if pairs.get(hits.size) is some(pair) and pair.tap == tap {
      hits.push(Hit { slot: slots[pair.stroke], error: time - layout.strokes[pair.stroke].time })
    } else {
      strays.push(time)
    }
  }

  Tally { hits, strays }
}
