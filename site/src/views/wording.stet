// A report's figures and a part's rhythm, put into words.
import ../rules/leaning { Apart }
import ../rules/pattern { Pattern, slots_per_bar, slots_per_beat, syllable }
import ../rules/report { Report }
import ../rules/steadiness { Marks, wobble_limit }
import ../rules/timing { Habit, Trend }

pub fn early_or_late(error: F64) -> Text {
  ms = error.round().to_int_clamped()
  if ms == 0 { "dead on" } else if ms < 0 { "{-ms} ms early" } else { "{ms} ms late" }
}

pub fn headline(round: Report, habit: Habit) -> Text {
  match habit {
    :drift => drift_word(round.timing.trend, Marks(round).stayed_close())
    :lilt => lilt_word(round)
    :wobble => wobble_word(Marks(round).wobble)
  }
}

pub fn detail(round: Report, habit: Habit) -> Text {
  match habit {
    :drift => drift_detail(round)
    :lilt => lilt_detail(round)
    :wobble => wobble_detail(Marks(round).wobble)
  }
}

table drift_word(trend: Trend, stayed_close: Bool) -> Str {
  :rushing  | _     => "Rushing"
  :dragging | _     => "Dragging"
  :holding  | true  => "Holding tempo"
  :holding  | false => "Wandering"
}

fn drift_detail(round: Report) -> Text {
  ending = match round.landing() {
    some(landing) => "were {early_or_late(landing)} when it came back"
    none => stopped_early(round)
  }

  "You played at {round.tempo().to_fixed(1)} BPM against the band's {round.plan.tempo}, and {ending}."
}

pub fn stopped_early(round: Report) -> Text {
  ms = round.last_tap().drift.round().to_int_clamped()
  gap = if ms == 0 { "still in time" } else if ms < 0 { "{-ms} ms ahead" } else { "{ms} ms behind" }
  "stopped early, {gap}"
}

fn wobble_word(wobble: Int) -> Str {
  if wobble > wobble_limit { return "Unbalanced load" }
  if 2 * wobble > wobble_limit { "A light rattle" } else { "Smooth" }
}

fn wobble_detail(wobble: Int) -> Text {
  "With drift and lilt taken out, your taps scattered by about {wobble} ms either way."
}

fn lilt_word(round: Report) -> Text {
  strongest = round.timing.strongest_lilt() else return "Straight"
  if round.plan.pattern == :eighths and round.timing.swing() > 0.0 {
    return "{swing_percent(round).to_fixed(0)}% swing"
  }

  if strongest.lean > 0.0 { "Laid back" } else { "Pushed" }
}

// The first eighth's share of the player's own beat. Straight is 50%, and triplets are 67%.
fn swing_percent(round: Report) -> F64 { 50.0 + 100.0 * round.timing.swing() / round.beat() }

fn lilt_detail(round: Report) -> Text {
  if round.timing.lilts.is_empty() {
    return "No stroke leaned the same way clearly enough to stand out from your wobble."
  }

  part = round.plan.pattern
  leans = round.timing.lilts.map(
    lilt => "{group_name(part, lilt.strokes)} about {early_or_late(lilt.lean)}"
  )
  are_lone = round.timing.lilts.all(
    lilt => lilt.strokes.size == 1 and not is_whole_place(part, lilt.strokes)
  )
  others = if are_lone {
    "the rest of the bar"
  } else {
    group_name(part, leaning.anchor_of(part, round.timing.apart))
  }

  "Compared with {others}, you kept playing {leans.join(", and ")}."
}

fn is_whole_place(part: Pattern, strokes: [Int]) -> Bool {
  strokes == leaning.group_of(part, Apart {}, strokes[0])
}

// How some strokes at one place are counted in a bar, such as "the &" or "the a of 1 and 3".
fn group_name(part: Pattern, strokes: [Int]) -> Text {
  first = strokes[0]
  is_on_beat = first % slots_per_beat == 0
  if part.cycle() == slots_per_beat and is_whole_place(part, strokes) {
    return if is_on_beat { "the beat" } else { "the “{syllable(first)}”" }
  }

  numbers = strokes.map(slot => "{slot / slots_per_beat + 1}")
  last = numbers.size - 1
  beats = if last == 0 { numbers[0] } else { "{numbers[..last].join(", ")} and {numbers[last]}" }
  if not is_on_beat { return "the “{syllable(first)}” of {beats}" }
  if last == 0 { "beat {beats}" } else { "beats {beats}" }
}

// A rhythm as it's counted aloud, for someone who can't see it drawn.
pub fn rhythm(part: Pattern) -> Text {
  places = part.slots(0, slots_per_bar).map(slot => {
    beat = slot / slots_per_beat + 1
    if slot % slots_per_beat == 0 { "beat {beat}" } else { "the {syllable(slot)} of {beat}" }
  })

  "Socks on {places.join(", ")}"
}
