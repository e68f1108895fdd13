// Something for the band to perform.
import ../rules/pattern { slots_per_bar }
import ../rules/plan { Plan }
import ./score { Note }

const ring_out_ms = 800

pub type Kind = round | preview

// A show runs from `start` to `end` on its plan's clock, and its notes are in order of time.
pub data Show { kind: Kind, plan: Plan, notes: List<Note>, start: Int = 0, end: Int }

pub fn round(plan: Plan) -> Show {
  Show { kind: :round, plan, notes: score.round(plan), end: plan.start_of(:done) + ring_out_ms }
}

// Two bars in which to learn the part.
pub fn preview(plan: Plan) -> Show {
  last = plan.time_of(2 * slots_per_bar)
  notes = score.groove(plan, 0, 2 * slots_per_bar) + score.last_hit(last)
  Show { kind: :preview, plan, notes, end: last + ring_out_ms }
}
