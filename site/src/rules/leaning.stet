// Finds the lone strokes, which lean in every bar while their fellows, at the same place in the
// cycle, don't. A stroke is known here by its slot in the bar.
import ./pattern { Pattern, slots_per_bar }
import ./plan { Plan }
import ./timing { Split }

// A shorter silence has too few bars to tell such a lean from wobble.
pub const fewest_bars = 4
const fewest_taps = 3

// Every stroke gets a chance to stand out by luck, so the wobble is taken to be this much larger.
const caution = 1.33

// A stroke's errors in each bar, with the drift taken out.
type Stroke { slot: Int, place: Int, errors: List<F64> }

// The strokes that share a lilt with the one at `slot`.
pub fn group_of(part: Pattern, lone: [Int], slot: Int) -> List<Int> {
  if lone.has(slot % slots_per_bar) { return [slot % slots_per_bar] }
  part.slots(0, slots_per_bar).filter(it => part.place(it) == part.place(slot) and not lone.has(it))
}

// The strokes that the pulse follows, and that lilt is measured against.
pub fn anchor_of(part: Pattern, lone: [Int]) -> List<Int> {
  part.slots(0, slots_per_bar).filter(it => part.place(it) == part.anchor() and not lone.has(it))
}

// Each lone stroke leaves another at its place. Those in `known` needn't stand out again.
pub fn lone_strokes(plan: Plan, splits: [Split], known: [Int]) -> List<Int> {
  if plan.soak_bars < fewest_bars { return [] }
  var rest = List<Stroke>(), lone = List<Int>()
  for slot, taps in splits.group_by(split => split.slot % slots_per_bar) {
    errors = taps.map(split => split.lilt + split.wobble)
    if errors.size >= fewest_taps {
      rest.push(Stroke { slot, place: plan.pattern.place(slot), errors })
    }
  }

  wobble = scatter(rest)
  loop {
    in_company = rest.filter(it => not it.fellows(rest).is_empty())
    leaning = in_company.filter(it => known.has(it.slot) or it.stands_out(rest, wobble))
    next = leaning.max_by(it => (known.has(it.slot), it.oddness(rest)))?.slot else return lone
    lone.push(next)
    rest.retain(it => it.slot != next)
  }
}

fn Stroke.fellows(self, strokes: [Stroke]) -> List<Stroke> {
  strokes.filter(other => other.place == @place and other.slot != @slot)
}

fn Stroke.mean(self) -> F64 { @errors.sum() / F64(@errors.size) }

fn Stroke.distance(self, others: [Stroke]) -> F64 {
  (@mean() - others.sum(other => other.mean()) / F64(others.size)).abs()
}

// How far the strokes' errors vary from bar to bar, as a standard deviation.
fn scatter(strokes: [Stroke]) -> F64 {
  squares = strokes.sum(it => it.errors.sum(error => (error - it.mean()).powi(2)))
  (squares / F64(strokes.sum(it => it.errors.size - 1))).sqrt()
}

fn Stroke.stands_out(self, strokes: [Stroke], wobble: F64) -> Bool {
  fellows = @fellows(strokes)
  lean = @distance(fellows)

  // A lean that's there half a bar later too comes every two beats.
  twins = fellows.filter(other => (other.slot - @slot).abs() == slots_per_bar / 2)
  if not twins.is_empty() and @distance(twins) < lean / 2.0 { return false }

  // A fumble or two moves a stroke's mean, but scatters it as well.
  spread = caution * max(wobble, scatter([self]))
  taps = fellows.sum(other => other.errors.size)
  timing.stands_out(lean, spread * (1.0 / F64(@errors.size) + 1.0 / F64(taps)).sqrt())
}

// Where a place has just two strokes, each is as far from the other. The one that leans is then the
// one that's further from everything else in the bar.
fn Stroke.oddness(self, strokes: [Stroke]) -> F64 {
  elsewhere = strokes.filter(other => other.place != @place).map(other => @distance([other]))
  @distance(@fellows(strokes)) + (elsewhere.min() else 0.0) / 3.0
}
