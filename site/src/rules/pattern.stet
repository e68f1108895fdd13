// The parts that a player can tap. A bar has four beats, and each beat has four slots.

pub const slots_per_beat = 4
pub const slots_per_bar = 16

// One bar, with an x for each stroke and a dot for each rest.
pub type Grid = Text where it.size == slots_per_bar and it.bytes.all(mark => mark is 'x' | '.')

// One of the player's own programs, as it stood at some moment. It keeps its `id` for good, and its
// `edition` goes up whenever it's given other socks.
pub data Own { id: Int, edition: Int, name: Text, grid: Grid }

pub type Pattern = pulse | eighths | offbeats | tresillo | telecoteco | own(Own)

// The five that come with the machine.
pub const presets: [Pattern] = [:pulse, :eighths, :offbeats, :tresillo, :telecoteco]

pub fn Pattern.title(self) -> Str {
  match self {
    :pulse => "Cottons"
    :eighths => "Quick wash"
    :offbeats => "Delicates"
    :tresillo => "Mixed colors"
    :telecoteco => "Heavy duty"
    :own(own) => own.name
  }
}

pub table Pattern.hint(self) -> Str {
  :pulse      => "Straight pulse"
  :eighths    => "Eighths, even or swung"
  :offbeats   => "Only the offbeats"
  :tresillo   => "Three, three, two"
  :telecoteco => "Samba's telecoteco"
  :own(_)     => "Your own"
}

pub fn Pattern.grid(self) -> Str {
  match self {
    :pulse => "x...x...x...x..."
    :eighths => "x.x.x.x.x.x.x.x."
    :offbeats => "..x...x...x...x."
    :tresillo => "x..x..x.x..x..x."
    :telecoteco => "x.x.x.xx.x.x.xx."
    :own(own) => own.grid
  }
}

// Lilt is a lean that comes round again every so many slots.
pub fn Pattern.cycle(self) -> Int {
  if self is :pulse | :offbeats | :tresillo { 8 } else { 4 }
}

pub fn Pattern.has_stroke(self, slot: Int) -> Bool { @grid()[slot.floor_mod(slots_per_bar)] == 'x' }

// The slots that have a stroke, from `from` up to but not including `to`.
pub fn Pattern.slots(self, from: Int, to: Int) -> List<Int> {
  claim every slot in result { from <= slot < to and @has_stroke(slot) }
  claim every slot in from..to {
    if @has_stroke(slot) { result.has(slot) }
  }

  claim is_ascending(result) and result.size <= max(0, to - from)

  var slots = List<Int>()
  for slot in from..to {
    if @has_stroke(slot) { slots.push(slot) }
  }

  slots
}

pub spec fn is_ascending(slots: [Int]) -> Bool {
  every later in 0..slots.size {
    every earlier in 0..later { slots[earlier] < slots[later] }
  }
}

// Where a slot falls in the cycle. Strokes in the same place share a lilt.
pub fn Pattern.place(self, slot: Int) -> Int { slot.floor_mod(@cycle()) }

// The place of the first stroke that's on a beat, or else of the first of all. Delay is measured
// there, and lilt is measured against it.
pub fn Pattern.anchor(self) -> Int {
  is_off_beat = not (@has_stroke(0) or @has_stroke(4) or @has_stroke(8) or @has_stroke(12))
  if is_off_beat and @grid().find('x') is some(first) { first % slots_per_beat } else { 0 }
}

// Whether all the strokes are the same distance apart.
pub fn Pattern.is_even(self) -> Bool {
  claim if result { @shortest_gap() is 1 | 2 | 4 }

  gap = @shortest_gap()
  if slots_per_bar % gap != 0 { return false }
  for slot in 0..slots_per_bar {
    if @has_stroke(slot) != @has_stroke(slot + gap) { return false }
  }

  true
}

// Whether it sounds the same a sixteenth or an eighth later.
pub fn Pattern.repeats_within_beat(self) -> Bool { @is_even() and @shortest_gap() <= 2 }

// The fewest slots from one stroke to the next. With four strokes to a bar, that's a beat at most.
pub fn Pattern.shortest_gap(self) -> Int {
  match self {
    :pulse | :offbeats => 4
    :eighths | :tresillo => 2
    :telecoteco => 1
    :own(_) => if @has_gap(1) { 1 } else if @has_gap(2) { 2 } else if @has_gap(3) { 3 } else { 4 }
  }
}

fn Pattern.has_gap(self, gap: Int) -> Bool {
  for slot in 0..slots_per_bar {
    if @has_stroke(slot) and @has_stroke(slot + gap) { return true }
  }

  false
}

// The most slots from one stroke to the next, counting across the bar line.
pub fn Pattern.longest_gap(self) -> Int {
  strokes = @slots(0, 2 * slots_per_bar)
  var longest = 0
  for i in 1..strokes.size { longest = max(longest, strokes[i] - strokes[i - 1]) }

  longest
}

pub proof fn strokes_are_apart(part: Pattern, earlier: Int, later: Int) {
  require earlier < later, part.has_stroke(earlier), part.has_stroke(later)
  claim later - earlier >= part.shortest_gap()
}

// How a musician counts a slot aloud: 1 e & a, 2 e & a.
pub fn syllable(slot: Int) -> Text {
  match slot % slots_per_beat {
    0 => "{slot / slots_per_beat + 1}"
    1 => "e"
    2 => "&"
    else => "a"
  }
}
