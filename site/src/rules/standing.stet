// Looks up any program as it stands today, whether it's one of the five or the player's own.
import ./ladder { Ladder }
import ./pattern { Pattern }
import ./plan { SoakBars }
import ./rack { Rack }

pub data Standing { pattern: Pattern, soak_bars: SoakBars }

// One of the player's own is known by its id, so it may have a new name or other socks by now. If
// it has been deleted, this returns none.
pub fn of(part: Pattern, programs: Rack, soaks: Ladder) -> Standing? {
  match part {
    :own(own) => Standing {
      pattern: :own(try programs.find(own.id)),
      soak_bars: try programs.bars(own.id),
    }
    else => Standing { pattern: part, soak_bars: soaks.bars(part) }
  }
}
