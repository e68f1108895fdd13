// The parts that a player can tap. A bar has four beats, and each beat has four slots.

pub const slots_per_beat = 4
pub const slots_per_bar = 16

// In a grid, an x is a stroke. Lilt is a lean that comes round again every `cycle` slots.
pub table Pattern | title: Str     | hint: Str                | grid: Str          | cycle: Int {
  pulse           | "Cottons"      | "Straight pulse"         | "x...x...x...x..." | 8
  eighths         | "Quick wash"   | "Eighths, even or swung" | "x.x.x.x.x.x.x.x." | 4
  offbeats        | "Delicates"    | "Only the offbeats"      | "..x...x...x...x." | 8
  tresillo        | "Mixed colors" | "Three, three, two"      | "x..x..x.x..x..x." | 8
  telecoteco      | "Heavy duty"   | "Samba's telecoteco"     | "x.x.x.xx.x.x.xx." | 4
}

pub fn Pattern.has_stroke(self, slot: Int) -> Bool { @grid[slot.floor_mod(slots_per_bar)] == 'x' }

// The slots that have a stroke, from `from` up to but not including `to`.
pub fn Pattern.slots(self, from: Int, to: Int) -> List<Int> {
  claim every slot in result { from <= slot < to and @has_stroke(slot) }
  claim every slot in from..to {
    if @has_stroke(slot) { result.has(slot) }
  }

  claim is_ascending(result) and result.size <= max(0, to - from)

  var slots = List<Int>()
  for slot in from..to {
    if @has_stroke(slot) { slots.push(slot) }
  }

  slots
}

pub spec fn is_ascending(slots: [Int]) -> Bool {
  every later in 0..slots.size {
    every earlier in 0..later { slots[earlier] < slots[later] }
  }
}

// Where a slot falls in the cycle. Strokes in the same place share a lilt.
pub fn Pattern.place(self, slot: Int) -> Int { slot.floor_mod(@cycle) }

// The place of the first stroke. Delay is measured there, and lilt is measured against it.
pub fn Pattern.anchor(self) -> Int { @grid.find('x') else panic("every pattern has a stroke") }

// Whether all the strokes are the same distance apart.
pub fn Pattern.is_even(self) -> Bool { self is :pulse | :eighths | :offbeats }

// The fewest slots from one stroke to the next.
pub fn Pattern.shortest_gap(self) -> Int {
  match self {
    :pulse | :offbeats => 4
    :eighths | :tresillo => 2
    :telecoteco => 1
  }
}

pub proof fn strokes_are_apart(part: Pattern, earlier: Int, later: Int) {
  require earlier < later, part.has_stroke(earlier), part.has_stroke(later)
  claim later - earlier >= part.shortest_gap()
}

// How a musician counts a slot aloud: 1 e & a, 2 e & a.
pub fn syllable(slot: Int) -> Text {
  match slot % slots_per_beat {
    0 => "{slot / slots_per_beat + 1}"
    1 => "e"
    2 => "&"
    else => "a"
  }
}
