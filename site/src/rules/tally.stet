// Sorts a round's taps into those that were meant for a stroke and those that weren't.
import ./matching
import ./plan { Phase, Plan, due_grows }

// A stroke that was tapped, and how many milliseconds late the tap was.
pub data Hit { slot: Int, error: Int }

pub spec fn Hit.time(self, plan: Plan) -> Int { plan.due(@slot) + @error }

// No stroke has two hits.
pub spec fn are_in_order(hits: [Hit]) -> Bool {
  every later in 0..hits.size {
    every earlier in 0..later { hits[earlier].slot < hits[later].slot }
  }
}

// `strays` has the times of the taps that matched nothing.
pub data Tally { hits: List<Hit>, strays: List<Int> }

// The taps from the wash up to the start of `until`, as they'd have been without the delay.
pub fn counted(plan: Plan, taps: [Int], delay: Int, until: Phase) -> List<Int> {
  claim if until == :spin {
    plan.in_silence(result) == plan.in_silence(taps.map(tap => tap - delay))
  }

  proof due_grows(plan, 16, 80, plan.pattern.shortest_gap())
  (from, to) = (plan.start_of(:wash) - plan.gap() / 2, plan.start_of(until))
  taps.map(tap => tap - delay).filter(time => from <= time < to)
}

// The times are in order, and have no delay in them.
pub fn sort_out(plan: Plan, times: [Int]) -> Tally {
  // Each tap becomes one hit or one stray, and nothing else does.
  claim is_permutation(result.hits.map(hit => hit.time(plan)) + result.strays, times)
  claim are_in_order(result.hits)
  claim every hit in result.hits { plan.pattern.has_stroke(hit.slot) }

  // Someone who rushes runs out of the silence's strokes, so the part goes on well beyond them.
  slots = plan.pattern.slots(plan.first_slot(:wash), 2 * plan.first_slot(:spin))
  strokes = slots.map(slot => plan.time_of(slot))
  pairs = matching.match_taps(times, strokes, plan.gap()).pairs

  var hits = List<Hit>(), strays = List<Int>()
  for tap, time in times {
    invariant hits.size <= pairs.size
    invariant every i in 0..hits.size {
      pairs[i].stroke < slots.size and hits[i].slot == slots[pairs[i].stroke]
    }

    if pairs.get(hits.size) is some(pair) and pair.tap == tap {
      hits.push(Hit { slot: slots[pair.stroke], error: time - strokes[pair.stroke] })
    } else {
      strays.push(time)
    }
  }

  Tally { hits, strays }
}

pub proof fn counted_alike(
  plan: Plan,
  taps: [Int],
  short: Int,
  delayed: [Int],
  long: Int,
  until: Phase,
) {
  require delayed.size == taps.size,
    every i in 0..taps.size { delayed[i] - long == taps[i] - short }
  require counted(plan, taps, short, until) returns _, counted(plan, delayed, long, until) returns _
  claim identical(counted(plan, taps, short, until), counted(plan, delayed, long, until))

  prove taps.map(tap => tap - short) == delayed.map(tap => tap - long)
}
