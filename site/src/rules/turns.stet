// Finds where the player's pulse jumped or changed tempo, so that neither passes for a lilt.
//
// The errors are fitted by least squares, with a lean for each stroke and one steady tempo. Then
// turns are added one by one, for as long as they explain more than they would by luck.
import ./leaning
import ./pattern { slots_per_bar }
import ./plan { Plan }
import ./slips { Slips }
import ./tally { Hit }

const most_turns = 6

// How much a turn has to explain, as twice the log of a likelihood ratio. Wobble seldom gets there.
const least_evidence = 14.0

// With each new turn, all of them get this many chances to move to a better slot.
const moves = 4

// The pulse can jump, take up a new tempo, or keep on changing its tempo.
pub type Kind = jump | new_tempo | changing_tempo

pub data Turn { slot: Int, kind: Kind, size: F64 = 1.0 }

// How many milliseconds late the turn has made the pulse by then.
pub fn Turn.at(self, slot: Int) -> F64 {
  if slot < @slot { return 0.0 }
  since = F64(slot - @slot)
  match @kind {
    :jump => @size
    :new_tempo => @size * since
    :changing_tempo => @size * since * since
  }
}

// `left` has the errors at `slots`, less all that some shapes can explain. Each of the `axes` has
// what one shape added to those before it, scaled to a length of 1.
type Fit { slots: List<Int>, left: List<F64>, axes: List<List<F64>> = [], options: List<Option> }

// A turn that could be added. `novelty` is the squared length of what it would add to the axes, and
// `step` is how far the errors move at its slot.
type Option { turn: Turn, novelty: F64, step: F64 }

// The hits are in order. The first turn is the tempo that they start at, and there are none at all
// if that never changes. `slips` only bears on which turns are found, and not on whether any are.
pub fn find(plan: Plan, hits: [Hit], slips: Slips) -> List<Turn> {
  period = if plan.soak_bars < leaning.fewest_bars { plan.pattern.cycle() } else { slots_per_bar }
  strokes = hits.group_by(hit => hit.slot % period).keys()
  if hits.size < strokes.size + 3 { return [] }

  var steady = Fit(hits)
  for stroke in strokes {
    steady.add(hits.map(hit => if hit.slot % period == stroke { 1.0 } else { 0.0 }))
  }

  start = Turn { slot: hits[0].slot, kind: :new_tempo }
  steady.add(steady.shape(start))

  var found = steady.likely_turns(period)
  if found.is_empty() { return [] }

  // A few jumps can pass for a swerve, well enough to keep the search from finding it. They
  // would then be drawn as slips.
  if slips == :followed and found.any(turn => turn.kind == :jump) {
    var smooth = copy steady
    for edit option in smooth.options {
      if option.turn.kind == :jump { option.novelty = 0.0 }
    }

    other = smooth.likely_turns(period)
    if steady.with_turns(other).is_likelier_than(steady.with_turns(found)) { found = other }
  }

  steady.with_turns(found).sized([start].list() + found, hits)
}

// The hits as they'd have been without these turns.
pub fn undo(turns: [Turn], hits: [Hit]) -> List<Hit> {
  hits.map(hit => Hit {
    ..hit,
    error: hit.error - turns.sum(turn => turn.at(hit.slot)).round().to_int_clamped(),
  })
}

fn Fit.new(hits: [Hit]) -> Fit {
  slots = hits.map(hit => hit.slot)
  var options = List<Option>()
  for slot in slots[0]..=slots[slots.size - 1] {
    next = slots.partition_point(at => at < slot)
    step = F64(hits[next].error - hits[max(0, next - 1)].error).abs()
    for kind in Kind.all {
      turn = Turn { slot, kind }
      options.push(Option { turn, novelty: slots.sum(at => turn.at(at).powi(2)), step })
    }
  }

  Fit { slots, left: hits.map(hit => F64(hit.error)), options }
}

fn Fit.freedom(self) -> Int { @slots.size - @axes.size }

// Times are rounded, so even exact playing is taken to leave a little.
fn Fit.squares(self) -> F64 { dot(@left, @left) + F64(@slots.size) / 4.0 }

// Turns can fit a single fumble. If the fit has to pass through two taps of one stroke, it may have
// taken the fumble for that stroke's lean, and the good tap for the fumble.
fn Fit.makes_up_a_lean(self, period: Int) -> Bool {
  pinned =
    List.filled_by(@slots.size, i => i).filter(i => @axes.sum(axis => axis[i].powi(2)) > 0.95)
  pinned.group_by(i => @slots[i] % period).any((_, taps) => taps.size > 1)
}

fn Fit.shape(self, turn: Turn) -> List<F64> { @slots.map(slot => turn.at(slot)) }

fn Fit.add(edit self, take shape: List<F64>) {
  for axis in @axes { subtract(edit shape, dot(shape, axis), axis) }

  length = dot(shape, shape).sqrt()
  axis = shape.map(value => value / length)
  subtract(edit @left, dot(@left, axis), axis)
  for i, overlap in @overlaps(axis) { @options[i].novelty -= overlap * overlap }

  @axes.push(axis)
}

fn Fit.with_turns(self, turns: [Turn]) -> Fit {
  var fit = copy self
  for turn in turns { fit.add(@shape(turn)) }

  fit
}

fn Fit.likely_turns(self, period: Int) -> List<Turn> {
  var found = List<Turn>(), best = copy self, trial = List<Turn>()

  // A turn and a turn back may only be worth adding together.
  while trial.size < min(found.size + 2, most_turns) and @freedom() - trial.size > 1 {
    trial = @with_one_more(trial) else break
    fit = @with_turns(trial)
    if fit.is_likelier_than(best) and not fit.makes_up_a_lean(period) {
      (found, best) = (trial, fit)
    }
  }

  found
}

fn Fit.is_likelier_than(self, other: Fit) -> Bool {
  evidence = F64(min(@freedom(), other.freedom())) * (other.squares() / @squares()).ln()
  evidence > least_evidence * F64(other.freedom() - @freedom())
}

// A lone turn falls between two real ones, so each is placed again with the others in the fit.
fn Fit.with_one_more(self, take turns: List<Turn>) -> List<Turn>? {
  turns.push(try @with_turns(turns).best_turn())
  for _ in 0..moves * (turns.size - 1) {
    turns.remove(0)
    turns.push(try @with_turns(turns).best_turn())
  }

  turns
}

// The turn that would explain most of what's left, if any has something to add.
fn Fit.best_turn(self) -> Turn? {
  var best: Turn? = none, most = 0.0
  for i, overlap in @overlaps(@left) {
    Option { turn, novelty, step } = @options[i]
    if novelty < 0.01 { continue }

    // A jump can fit just as well a bar away, with leans to make up for it. Its step breaks the
    // tie.
    explained = overlap * overlap / novelty + step / 1_000_000.0
    if explained > most { (best, most) = (turn, explained) }
  }

  best
}

// The dot product of the values with each option's shape, added up from the last slot back.
fn Fit.overlaps(self, values: [F64]) -> List<F64> {
  var overlaps = List<F64>(), jump = 0.0, new_tempo = 0.0, changing_tempo = 0.0, i = @slots.size
  for slot in reverse @slots[0]..=@slots[@slots.size - 1] {
    changing_tempo += 2.0 * new_tempo + jump
    new_tempo += jump
    if @slots[i - 1] == slot {
      i -= 1
      jump += values[i]
    }

    overlaps.extend([changing_tempo, new_tempo, jump])
  }

  overlaps.reversed()
}

// The turns made the last of the axes. Each one's size is what the later ones leave for it.
fn Fit.sized(self, take turns: List<Turn>, hits: [Hit]) -> List<Turn> {
  var errors = hits.map(hit => F64(hit.error))
  for i, axis in reverse @axes.last_items(turns.size) {
    shape = @shape(turns[i])
    turns[i].size = dot(errors, axis) / dot(shape, axis)
    subtract(edit errors, turns[i].size, shape)
  }

  turns
}

fn subtract(edit values: List<F64>, times: F64, shape: [F64]) {
  for i, value in shape { values[i] -= times * value }
}

fn dot(these: [F64], those: [F64]) -> F64 {
  var total = 0.0
  for i, value in these { total += value * those[i] }

  total
}
