// Finds the strokes that lean in every bar while their fellows, at the same place in the cycle,
// don't. A stroke is known here by its slot in the bar.
import ./chance
import ./pattern { Pattern, slots_per_bar }
import ./plan { Plan }

// A shorter silence has too few bars to tell such a lean from wobble.
pub const fewest_bars = 4
const fewest_taps = 3

// Every stroke gets a chance to stand out by luck, so the wobble is taken to be this much larger.
const caution = 1.33

// Some strokes of the bar that share a lilt.
pub type Group = List<Int>

// The strokes that have a lilt apart from their place's. A `lone` one has its own. Those that are
// `paired` share one with their twin, half a bar away, so it comes every two beats.
pub data Apart { lone: List<Int> = [], paired: List<Int> = [] }

pub fn Apart.has(self, slot: Int) -> Bool {
  @lone.has(slot % slots_per_bar) or @paired.has(slot % slots_per_bar)
}

// A stroke's errors in each bar, with the drift taken out.
type Stroke { slot: Int, place: Int, errors: List<F64>, is_paired: Bool = false }

// One stroke, or two twins, that may lean apart from their `fellows`.
type Suspect { strokes: List<Stroke>, fellows: List<Stroke> }

// The strokes that share a lilt with the one at `slot`.
pub fn group_of(part: Pattern, apart: Apart, slot: Int) -> Group {
  stroke = slot % slots_per_bar
  if apart.lone.has(stroke) { return [stroke] }
  part.slots(0, slots_per_bar).filter(
    it => part.place(it) == part.place(stroke)
      and not apart.lone.has(it)
      and apart.paired.has(it) == apart.paired.has(stroke)
  )
}

// The strokes that the pulse follows, and that lilt is measured against.
pub fn anchor_of(part: Pattern, apart: Apart) -> Group {
  part.slots(0, slots_per_bar).filter(it => part.place(it) == part.anchor() and not apart.has(it))
}

// `off_pulse` has each tap's slot, and its error with the drift taken out. Whatever is set apart
// leaves another stroke at its place. Those in `known` needn't stand out again.
pub fn set_apart(plan: Plan, off_pulse: [(Int, F64)], known: Apart) -> Apart {
  if plan.soak_bars < fewest_bars { return Apart {} }
  var rest = List<Stroke>(), apart = Apart {}
  for slot, taps in off_pulse.group_by(((at, _)) => at % slots_per_bar) {
    errors = taps.map(((_, error)) => error)
    if errors.size >= fewest_taps {
      rest.push(Stroke { slot, place: plan.pattern.place(slot), errors })
    }
  }

  wobble = scatter(rest)
  loop {
    leaning = suspects(rest).filter(it => it.is_in(known) or it.stands_out(plan, rest, wobble))
    next = leaning.max_by(it => (it.is_in(known), it.oddness(rest)))?.slots() else return apart
    if next.size == 1 {
      apart.lone += next
      rest.retain(it => not next.has(it.slot))
    } else {
      apart.paired += next
      for edit it in rest { it.is_paired = apart.paired.has(it.slot) }
    }
  }
}

fn suspects(strokes: [Stroke]) -> List<Suspect> {
  var found = List<Suspect>()
  for stroke in strokes {
    fellows = strokes.filter(
      other => (other.place, other.is_paired) == (stroke.place, stroke.is_paired)
        and other.slot != stroke.slot
    )
    found.push(Suspect { strokes: [stroke], fellows })

    twin = fellows.first_where(other => other.slot == stroke.slot + slots_per_bar / 2) else continue
    others = fellows.filter(other => other.slot != twin.slot)
    found.push(Suspect { strokes: [stroke, twin], fellows: others })
  }

  found.filter(it => not it.fellows.is_empty())
}

fn Stroke.mean(self) -> F64 { @errors.sum() / F64(@errors.size) }

fn distance(these: [Stroke], those: [Stroke]) -> F64 {
  (
    these.sum(it => it.mean()) / F64(these.size) - those.sum(it => it.mean()) / F64(those.size)
  ).abs()
}

// Whether they're further apart than taps that scatter by `spread` would be by chance.
fn differ(these: [Stroke], those: [Stroke], spread: F64) -> Bool {
  shares = 1.0 / F64(these.sum(it => it.errors.size)) + 1.0 / F64(those.sum(it => it.errors.size))
  chance.stands_out(distance(these, those), spread * shares.sqrt())
}

// How far the strokes' errors vary from bar to bar, as a standard deviation.
fn scatter(strokes: [Stroke]) -> F64 {
  squares = strokes.sum(it => it.errors.sum(error => (error - it.mean()).powi(2)))
  (squares / F64(strokes.sum(it => it.errors.size - 1))).sqrt()
}

fn Suspect.slots(self) -> List<Int> { @strokes.map(it => it.slot) }

fn Suspect.is_in(self, known: Apart) -> Bool {
  @strokes.all(it => (if @strokes.size == 1 { known.lone } else { known.paired }).has(it.slot))
}

fn Suspect.stands_out(self, plan: Plan, bar: [Stroke], wobble: F64) -> Bool {
  // A fumble or two moves a stroke's mean, but scatters it as well.
  spread = max(wobble, scatter(@strokes))
  (first, lean) = (@strokes[0], distance(@strokes, @fellows))
  if @strokes.size == 1 {
    // A lean that's there half a bar later too comes every two beats.
    twins = @fellows.filter(other => (other.slot - first.slot).abs() == slots_per_bar / 2)
    if not twins.is_empty() and distance(@strokes, twins) < lean / 2.0 { return false }
    return differ(@strokes, @fellows, caution * spread)
  }

  // Beats 1 and 3 are as far from 2 and 4 as those are from them. So as in the pulse, it's 2 and 4
  // that lean, unless they agree with some other place in the beat.
  if first.slot == plan.pattern.anchor() and @fellows.size == 2 {
    elsewhere = bar.filter(other => other.place != first.place).group_by(other => other.place)
    if elsewhere.all((_, strokes) => differ(@fellows, strokes, wobble)) { return false }
  }

  distance(@strokes[..1], @strokes[1..]) < lean / 2.0 and differ(@strokes, @fellows, spread)
}

// Where a place has just two strokes or two pairs, each is as far from the other. The one that
// leans is then the one that's further from everything else in the bar.
fn Suspect.oddness(self, bar: [Stroke]) -> F64 {
  elsewhere = bar.filter(other => other.place != @strokes[0].place)
  nearest = elsewhere.map(other => distance(@strokes, [other])).min() else 0.0
  distance(@strokes, @fellows) + nearest / 3.0
}
