// Parallel lines through the errors, one for each group of strokes. Fitting them together is what
// keeps a lilt from tilting the tempo, and a tempo from looking like a lilt.
import ./leaning { Apart, Group }
import ./pattern { Pattern }
import ./tally { Hit }

// `slope` is the milliseconds lost in each slot.
pub type Lines { pub readonly slope: F64, heights: Map<Group, F64> }

pub fn grouped(part: Pattern, hits: [Hit], apart: Apart) -> Map<Group, List<Hit>> {
  hits.group_by(hit => leaning.group_of(part, apart, hit.slot))
}

pub fn Lines.new(groups: Map<Group, List<Hit>>) -> Lines {
  var rise = 0.0, run = 0.0
  for _, hits in groups {
    middle = mean(hits, hit => F64(hit.slot))
    rise += hits.sum(hit => (F64(hit.slot) - middle) * F64(hit.error))
    run += hits.sum(hit => (F64(hit.slot) - middle).powi(2))
  }

  slope = rise / run
  var heights = Map<Group, F64>()
  for group, hits in groups { heights[group] = mean(hits, hit => level(hit, slope)) }

  Lines { slope, heights }
}

pub fn Lines.height(self, group: Group) -> F64 {
  @heights.get(group) else panic("every group that was tapped has a line")
}

// How far each hit is from its group's line.
pub fn Lines.leftovers(self, part: Pattern, hits: [Hit], apart: Apart) -> List<F64> {
  hits.map(hit => level(hit, @slope) - @height(leaning.group_of(part, apart, hit.slot)))
}

// A hit's error without the part that a steady tempo explains.
pub fn level(hit: Hit, slope: F64) -> F64 { F64(hit.error) - slope * F64(hit.slot) }

// The errors of one group's hits, without the part that their own average tempo explains.
pub fn untilted(hits: [Hit]) -> List<F64> {
  slope = Lines(hits.group_by(_ => Group())).slope
  hits.map(hit => level(hit, slope))
}

fn mean(hits: [Hit], value: fn(Hit) -> F64) -> F64 { hits.sum(value) / F64(hits.size) }
