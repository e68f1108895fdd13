// The dialog in which the player pegs out a rhythm of their own.
import icons { Icon }
import widgets/dialog
import ../music/show
import ../performance
import ../rules/pattern { Grid, slots_per_bar, slots_per_beat, syllable }
import ../rules/plan { Plan }
import ../rules/rack { Draft, Reason, fewest_socks, longest_name }
import ../saved
import ../scene/room { Sock }
import ./controls
import ./stage

// What the dialog starts from, while it's open.
var opened: Draft? = none

pub fn open(draft: Draft) {
  performance.stop()
  @opened = draft
}

fn close() {
  performance.stop()
  @opened = none
}

pub view Pegging() {
  if @opened is some(first) { <Editor first={first}/> }
}

// It's an AlertDialog so that a stray touch beside it doesn't throw the work away.
view Editor(first: Draft) {
  var draft = first
  var was_refused = false

  live reasons: List<Reason> = if @was_refused { saved.programs.objections(@draft) } else { [] }
  live is_playing = performance.current is not none

  fn toggle(slot: Int) {
    performance.stop()
    mark = if @draft.pattern().has_stroke(slot) { "." } else { "x" }
    @draft.grid = Grid("{@draft.grid[..slot]}{mark}{@draft.grid[slot + 1..]}")
  }

  fn save() {
    if saved.keep_program(@draft) {
      controls.reveal_chosen()
      close()
    } else {
      @was_refused = true
    }
  }

  fn hear() {
    performance.perform(show.preview(Plan { ..saved.next_plan, pattern: @draft.pattern() }))
  }

  <dialog.AlertDialog
    id="pegging"
    aria-labelledby="pegging-title"
    on.close={if @is_playing { performance.stop() } else { close() }}
  >
    <form on.submit={save()} on.keydown={stage.drum_on_key(event)}>
      <h2 id="pegging-title">
        if first.id is none { "Peg out a rhythm" } else { "Change {first.name}" }
      </h2>
      <label>"Name" <input autofocus autocomplete="off" value={edit @draft.name}/></label>
      <div class="washing" role="group" aria-label="One bar of socks">
        for slot in 0..slots_per_bar {
          <Place slot={slot} has_sock={@draft.pattern().has_stroke(slot)} on.toggle={toggle(slot)}/>
        }
      </div>
      <p class="muted">"Press a place to peg a sock on, and again to take it off."</p>
      <div role="status">
        if saved.programs.would_reset(@draft) {
          <p class="alert warning">
            "Saving different socks puts this program's soak back to 2 bars."
          </p>
        }
      </div>
      <div role="alert">
        for i, reason in @reasons key i { <p class="alert danger">{explain(reason)}</p> }
        if performance.setback == :no_sound {
          <p class="alert danger">"This browser wouldn't play any sound."</p>
        }
      </div>
      <footer>
        <button
          type="button"
          id="hear-draft"
          on.click={if @is_playing { performance.stop() } else { hear() }}
        >
          <Icon name={if @is_playing { icons.square } else { icons.ear }}/>
          if @is_playing { "Stop" } else { "Hear the part" }
        </button>
        <button type="button" on.click={close()}>"Cancel"</button>
        <button class="primary">"Save"</button>
      </footer>
    </form>
  </dialog.AlertDialog>
}

view Place(slot: Int, has_sock: Bool, on.toggle) {
  live beat = slot / slots_per_beat + 1
  live is_on_beat = slot % slots_per_beat == 0

  <button
    type="button"
    class="plain place"
    class.beat={@is_on_beat}
    class.sounding={stage.pose.sounding_slot == slot}
    aria-label={if @is_on_beat { "Beat {@beat}" } else { "The {syllable(slot)} of {@beat}" }}
    aria-pressed={has_sock}
    on.click={on.toggle()}
  >
    <span>{syllable(slot)}</span>
    <svg viewBox="-20 -9 50 70" aria-hidden="true"><Sock/></svg>
  </button>
}

pub fn explain(reason: Reason) -> Text {
  match reason {
    :no_room => "You have eight programs of your own, and there's no room for a ninth."
    :no_name => "Give it a name."
    :long_name => "That name is over {longest_name} characters."
    :taken_name(other) => "That name is taken, by {other}."
    :few_socks => "That's too few socks. Peg on at least {fewest_socks}."
    :long_gap(gap) => "There's a gap of {gap} sixteenths. No sock can be more than two beats from the next, even across the bar line."
    :taken_rhythm(other) => "That's already the rhythm of {other}."
  }
}
