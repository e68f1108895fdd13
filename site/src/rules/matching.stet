// Works out which stroke each tap was meant for.
//
// Counting taps won't do, since one missed stroke would shift every later match. Nor will taking
// the nearest stroke, since someone who rushes through a long silence ends up whole beats ahead. So
// a tap is placed by where the player's own pulse had got to.
import ./far_leans
import ./layout { Layout }
import ./matches { Match, Matches }
import ./search { Likeliest }
import ./slips { Slips, is_believed }

// `taps` are times, in order.
pub fn match_taps(taps: [Int], layout: Layout, slips: Slips) -> Matches {
  // Whichever strokes are missed, and however far the drift goes, tidy taps get their own strokes.
  claim every meant: List<Size> {
    if is_tidy(taps, layout.times(), layout.gap, meant) { are_as_meant(result, meant, taps.size) }
  }

  follow(taps, layout.times(), layout.gap) else match_untidy(taps, layout, slips)
}

fn match_untidy(taps: [Int], layout: Layout, slips: Slips) -> Matches {
  Likeliest { plain, best } = search.likeliest(taps, layout, slips)
  has_slipped = best != plain and is_believed(plain, best, taps, layout)
  far_leans.added_to(if has_slipped { best } else { plain }, taps, layout)
}

// `meant` has the stroke that each tap was aimed at, and may skip any. The playing is tidy if a
// tap's error is never more than a third of a gap from the error of the tap before.
pub spec fn is_tidy(taps: [Int], strokes: [Int], gap: Int, meant: [Size]) -> Bool {
  gap > 0
    and meant.size == taps.size
    and every later in 0..strokes.size {
      every earlier in 0..later { strokes[later] - strokes[earlier] >= gap }
    }
    and every stroke in meant { stroke < strokes.size }
    and (taps.is_empty() or 3 * (taps[0] - strokes[meant[0]]).abs() <= gap)
    and every i in 1..taps.size {
      meant[i - 1] < meant[i]
        and 3 * ((taps[i] - strokes[meant[i]]) - (taps[i - 1] - strokes[meant[i - 1]])).abs() <= gap
    }
}

spec fn are_as_meant(matches: Matches, meant: [Size], count: Int) -> Bool {
  matches.pairs.size == count and count <= meant.size and every i in 0..count {
    matches.pairs[i].tap == i and matches.pairs[i].stroke == meant[i]
  }
}

// Gives each tap the stroke that it plainly belongs to, or returns none if any tap is in doubt.
fn follow(taps: [Int], strokes: [Int], gap: Int) -> Matches? {
  claim every meant: List<Size> {
    if is_tidy(taps, strokes, gap, meant) {
      result is some(found) and are_as_meant(found, meant, taps.size)
    }
  }

  var matches = Matches(), error = 0
  for tap, time in taps {
    invariant every meant: List<Size> {
      if is_tidy(taps, strokes, gap, meant) {
        are_as_meant(matches, meant, tap)
          and error == (if tap == 0 { 0 } else { taps[tap - 1] - strokes[meant[tap - 1]] })
      }
    }

    stroke = try strokes.find_where(due => 3 * (time - due - error).abs() <= gap)
    if not matches.add(Match { tap, stroke }) { return none }
    error = time - strokes[stroke]
  }

  matches
}
