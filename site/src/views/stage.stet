// The picture that's tapped on, with the round's cues and buttons below it.
import icons { Icon }
import ../music/show
import ../performance
import ../rules/logbook { Entry }
import ../rules/plan { Phase, Plan }
import ../scene/pose { Pose, pose_at }
import ../scene/room { Room }

const most_bubbles = 10

// Each tap lets a bubble go.
var tap_count = 0

pub live pose = performance.current.map(playing => pose_at(playing, performance.time)) else Pose {}

live round_plan: Plan? = if performance.is_in_round { performance.current?.plan } else { none }
live phase: Phase? = @round_plan?.phase_at(performance.time)

pub fn start_round(plan: Plan, repeated: Entry? = none) {
  performance.perform(show.round(plan), repeated: repeated)
  Window.focus("pad")
  Window.scroll_into_view("stage")
}

fn tap(time_stamp: F64) {
  performance.tap(time_stamp)
  @tap_count += 1
}

// Every key that types a character is a drum, so that two hands can share a fast part. Outside a
// round, Space is left to press buttons.
pub fn drum_on_key(event: KeyEvent) {
  if event.in_text_field or (event.key == " " and not performance.is_in_round) { return }
  if event.key.char_count() == 1 { tap_key(event) }
}

fn tap_key(event: KeyEvent) {
  if event.ctrl or event.meta or event.alt { return }
  event.prevent_default()
  event.stop_propagation()
  if not event.repeat { tap(event.time_stamp) }
}

// `plan` is the next round's, which another tab can change while this one is playing.
pub view Stage(plan: Plan) {
  <section id="stage" aria-label="Stage">
    <button
      id="pad"
      class="plain"
      class.in-round={performance.is_in_round}
      aria-label="Tap pad"
      on.pointerdown={if event.button == 0 { tap(event.time_stamp) }}
      on.keydown={if event.key is "Enter" | " " { tap_key(event) }}
    >
      <Room part={performance.current?.plan.pattern else plan.pattern} pose={@pose}/>
      for bubble in max(0, @tap_count - most_bubbles)..@tap_count {
        <span class="bubble" style.left="{8 + bubble * 37 % 80}%"></span>
      }
    </button>
    <Cycle plan={@round_plan else plan}/>
    <div class="console">
      <p class="cue" role="status">{cue_for(@phase, performance.setback)}</p>
      <Buttons plan={plan}/>
    </div>
  </section>
}

table cue_for(now: Phase?, setback: performance.Setback?) -> Str {
  some(:fill) | _                  => "Four beeps, and you're in."
  some(:wash) | _                  => "Tap on every sock. Two whistles call the soak."
  some(:soak) | _                  => "The band is soaking. Keep tapping!"
  some(:spin) | _                  => "They're back! Are you still with them?"
  some(:done) | _                  => "All done. Stop tapping to see how it went."
  none        | some(:no_sound)    => "This browser wouldn't play any sound. Check its settings, and try again."
  none        | some(:page_hidden) => "The round stopped when you left the page. It doesn't count."
  none        | none               => "The socks are your part. Play it with any letter, or tap the picture. In a round, Space works too."
}

// It shows only which phase this is. A bar that filled up would tell the player when to come in.
view Cycle(plan: Plan) {
  <ol class="cycle" aria-label="The cycle">
    for step in [Phase.fill, :wash, :soak, :spin] {
      <li aria-current={if @phase == step { "step" } else { "false" }}>
        <b>{step.title}</b>
        " {plan.bars_in(step).with_noun("bar", "bars")}"
      </li>
    }
  </ol>
}

// Stop doesn't take Start's place, where a double click would land on it.
view Buttons(plan: Plan) {
  <div class="buttons">
    <button
      on.click={
        if performance.current is none {
          performance.perform(show.preview(plan))
        } else {
          performance.stop()
        }
      }
    >
      if performance.current is none {
        <Icon name={icons.ear}/>
        "Hear the part"
      } else {
        <Icon name={icons.square}/>
        "Stop"
      }
    </button>
    <button
      id="start"
      class="primary"
      autofocus
      disabled={performance.is_in_round}
      on.click={start_round(plan)}
    >
      <Icon name={icons.play}/>
      "Start the wash"
    </button>
  </div>
}
