// The controls for hearing a round again, as the player imagined it.
import icons { Icon }
import ../music/imagined { Mix }
import ../music/show
import ../performance
import ../rules/report { Report }
import ../rules/timing { Habit }
import ../scene/room { Band }
import ./stage

var has_beeps = false

live playing: Mix? = if performance.current?.kind is some(:replay(mix)) { mix } else { none }

// The slot that a replay has got to.
pub live playhead: F64? = if @playing is none { none } else { stage.pose.position }

fn start(round: Report, only: Habit?) {
  performance.perform(show.replay(round, Mix { only, has_beeps: @has_beeps }))
}

pub view Replay(round: Report) {
  <div class="replay">
    <svg viewBox="0 105 800 435" aria-hidden="true"><Band pose={stage.pose}/></svg>
    <ReplayButton round={round}>"Hear the band in your head"</ReplayButton>
    <label>
      <input
        type="checkbox"
        role="switch"
        checked={@has_beeps}
        on.change={
          @has_beeps = checked
          if @playing is some(mix) { start(round, mix.only) }
        }
      />
      "Beep the real beat over it"
    </label>
  </div>
}

pub view ReplayButton(round: Report, only: Habit? = none, children: view()) {
  live is_playing = @playing is some(mix) and mix.only == only

  <button
    aria-pressed={@is_playing}
    on.click={if @is_playing { performance.stop() } else { start(round, only) }}
  >
    <Icon name={if @is_playing { icons.square } else { icons.play }}/>
    children()
  </button>
}
