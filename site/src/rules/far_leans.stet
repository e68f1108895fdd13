// Repairs the search's matches where a stroke leans too far for it to follow.
import ./layout { Layout, Stroke }
import ./leaning
import ./matches { Match, Matches }

// A stroke that leans by most of a gap looks like a miss with a stray beside it. If they're less
// than a sixteenth apart, and that stroke leans much the same in another bar, they're matched after
// all. That takes a silence that's long enough for one stroke to have a lilt.
pub fn added_to(take matches: Matches, taps: [Int], layout: Layout) -> Matches {
  if layout.plan.soak_bars < leaning.fewest_bars { return matches }

  strokes = layout.strokes
  var pairs = List<Match>()
  for i, pair in matches.pairs {
    pairs.push(pair)
    next = matches.pairs.get(i + 1) else Match { tap: taps.size, stroke: strokes.size }
    if next.tap == pair.tap + 1 or next.stroke == pair.stroke + 1 { continue }

    lean = lean_after(pair, taps, strokes) else continue
    is_habit = matches.pairs.any(
      other => other != pair
        and strokes[other.stroke].slot_in_bar == strokes[pair.stroke].slot_in_bar
        and lean_after(other, taps, strokes) is some(again)
        and 2 * (again - lean).abs() < lean.abs()
    )
    if is_habit and lean.abs() < layout.sixteenth {
      pairs.push(Match { tap: pair.tap + 1, stroke: pair.stroke + 1 })
    }
  }

  var all = Matches()
  for pair in pairs {
    if not all.add(pair) { panic("only free taps and strokes are added") }
  }

  all
}

// How much later the next tap is for the next stroke than this pair's tap is for its own.
fn lean_after(pair: Match, taps: [Int], strokes: [Stroke]) -> Int? {
  (tap, stroke) = (try taps.get(pair.tap + 1), try strokes.get(pair.stroke + 1))
  (tap - stroke.time) - (taps[pair.tap] - strokes[pair.stroke].time)
}
