// Measures how far each group of strokes leans from the anchor's.
import ./chance { stands_out, unevenness }
import ./leaning { Apart, Group }
import ./lines { Lines, grouped }
import ./pattern { Pattern, slots_per_bar }
import ./tally { Hit }
import ./turns { Turn }

// How many milliseconds late some strokes fall, compared with the anchor's.
pub data Lilt { strokes: Group, lean: F64 }

// The lilts that stand out from the wobble. The anchor has to be among the hits.
pub fn find(part: Pattern, hits: [Hit], turned: [Turn], apart: Apart) -> List<Lilt> {
  // The lines only run straight once the pulse's turns have been undone.
  straight = turns.undo(turned, hits)
  groups = grouped(part, straight, apart)
  (parallel, anchor) = (Lines(groups), leaning.anchor_of(part, apart))
  wobble =
    unevenness(parallel.leftovers(part, straight, apart), groups.size + max(0, turned.size - 1))
  anchor_hits = groups.get(anchor) else panic("the anchor was tapped")
  var lilts = List<Lilt>()
  for group, tapped in groups {
    lean = parallel.height(group) - parallel.height(anchor)
    doubt = wobble * (1.0 / F64(tapped.size) + 1.0 / F64(anchor_hits.size)).sqrt()
    has_repeated = tapped.size > 1 and anchor_hits.size > 1
    if has_repeated and stands_out(lean, doubt) { lilts.push(Lilt { strokes: group, lean }) }
  }

  lilts.sorted_by(lilt => (part.place(lilt.strokes[0]), lilt.strokes[0]))
}

pub fn lean_at(lilts: [Lilt], slot: Int) -> F64 {
  lilts.first_where(lilt => lilt.strokes.has(slot % slots_per_bar))?.lean else 0.0
}
