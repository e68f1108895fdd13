part of steadiness

proof fn due_are_strokes(report: Report) {
  claim report.timing.splits.size + report.missed.size <= silent_strokes(report.plan).size

  alone = report.hits.filter(hit => report.plan.is_in_soak(hit.slot))
  due = alone.map(hit => hit.slot) + report.missed
  prove every slot in report.missed { report.missed.has(slot) }

  prove every slot in due { silent_strokes(report.plan).has(slot) } by {
    is_silent_stroke(report.plan, slot)
  }

  // No stroke is both tapped and missed, so they can't outnumber the strokes.
  prove due.all_distinct(slot => slot)
  pigeonhole(due, slot => slot, silent_strokes(report.plan))
}

proof fn untapped_are_missed(report: Report) {
  require report.is_cut_off_fairly(), whole_ms(report.furthest()) <= report.plan.due(1)
  claim untapped_strokes(report).size <= report.missed.size

  (plan, cut_off, spin) = (report.plan, report.cut_off, report.plan.first_slot(:spin))
  if cut_off < spin - 2 {
    due_grows(plan, cut_off, cut_off + 1, 1)
    due_grows(plan, cut_off + 1, cut_off + 2, 1)
    due_grows(plan, cut_off + 2, spin, 1)
  }

  prove cut_off >= spin - 2
  pigeonhole(untapped_strokes(report), slot => slot, report.missed)
}

proof fn is_silent_stroke(plan: Plan, slot: Int) {
  require plan.is_in_soak(slot), plan.pattern.has_stroke(slot)
  claim silent_strokes(plan).has(slot)

  prove range_list(80, 80 + 16 * plan.soak_bars)[slot - 80] == slot
}

proof fn rounding_is_close(time: F64, limit: Int) {
  require 0 <= limit <= 1000
  claim if whole_ms(time) returns ms and ms <= limit { time <= F64(limit) + 1.0 }
}
