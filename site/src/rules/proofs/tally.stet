part of tally

pub proof fn counted_alike(
  plan: Plan,
  taps: [Int],
  short: Int,
  delayed: [Int],
  long: Int,
  until: Phase,
) {
  require delayed.size == taps.size,
    every i in 0..taps.size { delayed[i] - long == taps[i] - short }
  require counted(plan, taps, short, until) returns _, counted(plan, delayed, long, until) returns _
  claim identical(counted(plan, taps, short, until), counted(plan, delayed, long, until))
}

pub proof fn last_bar_is_counted(plan: Plan, taps: [Int], late: Int, times: [Int]) {
  require is_permutation(plan.in_silence(times), plan.in_silence(taps.map(tap => tap - late)))
  claim (every time in times { not plan.is_in_last_bar(time) })
    == every tap in taps { not plan.is_in_last_bar(tap - late) }

  // The last bar starts no sooner than the silence does.
  due_grows(plan, 80, 64 + 16 * plan.soak_bars, 0)
}

proof fn is_tidy_to_matcher(plan: Plan, times: [Int], meant: [Int], slots: [Int], strokes: [Int]) {
  require is_tidy(plan, times, meant), pattern.is_ascending(slots), slots.size <= 1000
  require every slot in slots { slot >= 16 and plan.pattern.has_stroke(slot) }
  require every slot in meant { slots.has(slot) }
  require strokes.size == slots.size, every i in 0..slots.size { strokes[i] == plan.due(slots[i]) }
  claim matching.is_tidy(times, strokes, plan.gap(), positions(meant, slots))
  claim positions(meant, slots).size == meant.size
  claim every i, at in positions(meant, slots) { at < slots.size and slots[at] == meant[i] }

  prove every i, at in positions(meant, slots) { at < slots.size and slots[at] == meant[i] }
  prove every later in 0..slots.size {
    every earlier in 0..later { strokes[later] - strokes[earlier] >= plan.gap() }
  } by {
    pattern.strokes_are_apart(plan.pattern, slots[earlier], slots[later])

    // Rounding each stroke's time never brings two closer than the gap.
    due_grows(plan, slots[earlier], slots[later], plan.pattern.shortest_gap())
  }
}

spec fn positions(meant: [Int], slots: [Int]) -> [Size] {
  meant.map(slot => Size.of(slots.find(slot) else 0) else 0)
}
