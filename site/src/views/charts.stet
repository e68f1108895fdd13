// Pictures of a silence. Its slots run from left to right, and early is up. Positions are
// percentages, so that a chart can stretch while its dots stay round.
import ../rules/pattern { slots_per_bar }
import ../rules/plan { Plan }
import ../rules/report { Report }
import ../rules/steadiness { Marks }
import ../rules/timing { Habit }
import ./wording

const margin = 3.0
const half_height = 42.0
const range_step = 50.0

// A chart reaches `range` milliseconds each way.
type Scale { plan: Plan, range: F64 }

fn Scale.new(plan: Plan, errors: [F64]) -> Scale {
  widest = errors.map(error => error.abs().round()).max() else 0.0
  Scale { plan, range: range_step * max(1.0, (widest / range_step).ceil()) }
}

fn Scale.x(self, slot: F64) -> F64 {
  share = (slot - F64(@plan.first_slot(:soak))) / F64(@plan.soak_bars * slots_per_bar)
  (margin + share * (100.0 - 2.0 * margin)).round_to(2)
}

fn Scale.y(self, error: F64) -> F64 { (50.0 + half_height * error / @range).round_to(2) }

pub view SilenceChart(round: Report, playhead: F64?) {
  live limit = F64(Marks(round).drift_limit)
  live scale =
    Scale(round.plan, round.timing.splits.map(split => split.error()) + [@limit, round.furthest()])

  <figure id="silence">
    <div class="plot">
      <div class="axis">
        <span>{wording.early_or_late(-@scale.range)}</span>
        <span>"the band"</span>
        <span>{wording.early_or_late(@scale.range)}</span>
      </div>
      <svg role="img" aria-label="Your taps through the silence, {ending(round)}">
        <Grid scale={@scale} limit={@limit}/>
        <DriftLine round={round} scale={@scale}/>
        <Taps round={round} scale={@scale}/>
        if playhead is some(slot) {
          <line class="playhead" x1="{@scale.x(slot)}%" x2="{@scale.x(slot)}%" y2="100%"/>
        }
      </svg>
      <div class="ends"><span>"The band stops"</span><span>"It comes back"</span></div>
    </div>
    <figcaption>
      <span class="key-tap">
        "{round.timing.splits.size} of {round.strokes_due()} strokes tapped"
      </span>
      <span class="key-missed">"{round.missed.size} missed"</span>
      if not round.strays.is_empty() { <span>"{round.strays.size} stray, not drawn"</span> }
      <span class="key-drift">"Your pulse"</span>
      <span class="key-zone">"Steady zone"</span>
    </figcaption>
  </figure>
}

fn ending(round: Report) -> Text {
  landing = round.landing() else return "until you {wording.stopped_early(round)}"
  "ending {wording.early_or_late(landing)}"
}

view Grid(scale: Scale, limit: F64) {
  <rect
    class="zone"
    y="{scale.y(-limit)}%"
    width="100%"
    height="{scale.y(limit) - scale.y(-limit)}%"
  />
  for slot in scale.plan.first_slot(:soak)..=scale.plan.first_slot(:spin) by slots_per_bar {
    <line class="bar" x1="{scale.x(F64(slot))}%" x2="{scale.x(F64(slot))}%" y2="100%"/>
  }
  <line class="zero" x2="100%" y1="50%" y2="50%"/>
}

view DriftLine(round: Report, scale: Scale) {
  live end =
    round.landing().map(landing => (scale.x(F64(round.plan.first_slot(:spin))), scale.y(landing)))
  live tapped = round.timing.splits.map(split => (scale.x(F64(split.slot)), scale.y(split.drift)))
  live points = if @end is some(end) { @tapped + [end] } else { @tapped }

  <svg viewBox="0 0 100 100" preserveAspectRatio="none">
    <polyline class="pulse" points={@points.map(((x, y)) => "{x},{y}").join(" ")}/>
  </svg>
  if @end is some((x, y)) { <circle class="landing" cx="{x}%" cy="{y}%" r="7"/> }
}

view Taps(round: Report, scale: Scale) {
  for split in round.timing.splits key split.slot {
    <circle
      class="tap"
      cx="{scale.x(F64(split.slot))}%"
      cy="{scale.y(split.error())}%"
      r={if round.strokes_due() > 40 { 2.5 } else { 4.5 }}
    >
      <title>{wording.early_or_late(split.error())}</title>
    </circle>
  }
  for slot in round.missed {
    <text class="missed" x="{scale.x(F64(slot))}%" y="50%">"×"</text>
  }
}

// One habit's share of each tap's error.
pub view HabitChart(round: Report, habit: Habit) {
  live scale = Scale(round.plan, round.timing.splits.map(split => split.share(habit)))

  <svg class="habit" role="img" aria-label="Each tap's {habit.name}">
    <line class="zero" x2="100%" y1="50%" y2="50%"/>
    for split in round.timing.splits key split.slot {
      x = @scale.x(F64(split.slot))
      <line
        class="stem"
        class.thin={round.strokes_due() > 40}
        x1="{x}%"
        x2="{x}%"
        y1="50%"
        y2="{@scale.y(split.share(habit))}%"
      />
    }
  </svg>
  <small class="range">"Scale: ±{@scale.range.to_fixed(0)} ms"</small>
}
