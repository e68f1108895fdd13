// A slip is a sudden move from the band, which the player keeps to. search.stet looks for one among
// the taps, this file decides whether to believe it, and jumps.stet puts it in the drift.
import ./layout { Layout }
import ./matches { Match, Matches }

// Whether taps are read with slips or without. report.stet chooses once for each round. There's no
// default, so that no step can quietly read a round the other way.
pub type Slips = followed | ignored

// These are in sixteenths, with room for wobble.
pub const shortest_slip = 0.4
pub const longest_slip = 3.5

// A stroke that's this much of a sixteenth out, bar after bar, isn't leaning but misplaced.
const furthest_lean = 0.8

// Misses or a heavy lean can look like a slip. So one is only believed if the `plain` matches have
// more strays, misplace a stroke, or end further off than a slip goes. If they misplace one in the
// wash, it's the delay or the part that's wrong.
pub fn is_believed(plain: Matches, slipped: Matches, taps: [Int], layout: Layout) -> Bool {
  (some(last), some(other)) = (plain.pairs.last(), slipped.pairs.last()) else return true
  in_wash = steps(plain, taps, layout, pair => layout.strokes[pair.stroke].time < layout.silence)
  if in_wash.any(stroke => stroke.size > 2 and is_misplaced(stroke, layout)) { return false }

  apart = layout.error(last, taps) - layout.error(other, taps)
  plain.pairs.size < slipped.pairs.size
    or F64(apart.abs()) > longest_slip * F64(layout.sixteenth)
    or steps(plain, taps, layout, pair => not slipped.pairs.has(pair))
      .any(stroke => is_misplaced(stroke, layout))
}

// For each stroke of the bar, how far the error moves at each of its matches that's `wanted`. After
// a stray, that's taken to be a sixteenth.
fn steps(
  matches: Matches,
  taps: [Int],
  layout: Layout,
  wanted: fn(Match) -> Bool,
) -> List<List<Int>> {
  var found = Map<Int, List<Int>>()
  for i, pair in matches.pairs {
    if i == 0 or not wanted(pair) { continue }
    before = matches.pairs[i - 1]
    step = (layout.error(pair, taps) - layout.error(before, taps)).abs()
    edit moves = found.get_or_insert(layout.strokes[pair.stroke].slot_in_bar, [])
    moves.push(if pair.tap > before.tap + 1 { layout.sixteenth } else { step })
  }

  found.values()
}

fn is_misplaced(moves: [Int], layout: Layout) -> Bool {
  F64(moves.sum()) >= furthest_lean * F64(layout.sixteenth * moves.size)
}
