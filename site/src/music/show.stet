// Something for the band to perform.
import ../rules/pattern { slots_per_bar }
import ../rules/plan { Plan }
import ../rules/report { Report }
import ./imagined { Mix }
import ./score { Note }

const ring_out_ms = 800

pub type Kind = round | preview | replay(Mix)

// A show runs from `start` to `end` on its plan's clock, and its notes are in order of time.
pub data Show { kind: Kind, plan: Plan, notes: List<Note>, start: Int = 0, end: Int }

pub fn round(plan: Plan) -> Show {
  Show { kind: :round, plan, notes: score.round(plan), end: plan.start_of(:done) + ring_out_ms }
}

// Two bars in which to learn the part.
pub fn preview(plan: Plan) -> Show {
  last = plan.time_of(2 * slots_per_bar)
  notes = score.groove(plan, 0, 2 * slots_per_bar) + score.last_hit(last)
  Show { kind: :preview, plan, notes, end: last + ring_out_ms }
}

pub fn replay(played: Report, mix: Mix) -> Show {
  notes = imagined.notes(played, mix)
  (start, last) = (notes[0].time, notes[notes.size - 1].time)
  Show { kind: :replay(mix), plan: played.plan, notes, start, end: last + ring_out_ms }
}
