// Which tap was meant for which stroke. Both are positions in lists that are in order of time.
pub data Match { tap: Size, stroke: Size }

// Other files can't write `pairs`, so no way of matching can get round the claim.
pub type Matches { pub readonly pairs: List<Match> }
  // No tap has two strokes, no stroke has two taps, and matches never cross.
  claim every later in 0..@pairs.size {
    every earlier in 0..later {
      @pairs[earlier].tap < @pairs[later].tap and @pairs[earlier].stroke < @pairs[later].stroke
    }
  }

pub fn Matches.new() -> Matches { Matches { pairs: [] } }

// Returns false, and adds nothing, unless both the tap and the stroke come after the last match.
pub fn Matches.add(edit self, pair: Match) -> Bool {
  if @pairs.last() is some(last) and (pair.tap <= last.tap or pair.stroke <= last.stroke) {
    return false
  }

  @pairs.push(pair)
  true
}
