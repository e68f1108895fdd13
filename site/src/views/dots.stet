// One bar of a rhythm, drawn small, with a tall mark for each stroke.
import ../rules/pattern { Pattern, slots_per_bar }

pub view Dots(part: Pattern) {
  <span class="dots">
    for slot in 0..slots_per_bar { <i class.stroke={part.has_stroke(slot)}></i> }
  </span>
}
