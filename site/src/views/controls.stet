// The machine's control panel, which sets up the next round.
import icons { Icon }
import widgets/dialog
import ../performance
import ../rules/delay { usual_delay }
import ../rules/pattern { Own, Pattern, presets }
import ../rules/plan { fastest, slowest }
import ../rules/rack { Draft }
import ../rules/soak { soak_lengths }
import ../saved { Settings }
import ./dots { Dots }
import ./pegging

// A preview would otherwise go on playing the old part.
fn choose(chosen: Settings) {
  performance.stop()
  saved.choose(chosen)
}

// Only the list that's beside the picture scrolls. On a narrower screen, this would move the page.
pub fn reveal_chosen() {
  if Window.matches_media("(min-width: 56rem)") { Window.scroll_into_view("chosen") }
}

pub view Controls() {
  live settings = saved.settings

  <fieldset class="controls" aria-label="Settings" disabled={performance.is_in_round}>
    <div class="choice">
      <h2 id="programs">"Program"</h2>
      <div role="radiogroup" aria-labelledby="programs" on.mount={reveal_chosen()}>
        for i, part in presets key i { <Program part={part}/> }
        for own in saved.programs.all() key own.id { <OwnProgram own={own}/> }
      </div>
      <NewProgram/>
    </div>
    <div>
      <h2>"Spin speed " <span id="tempo">"{@settings.tempo} BPM"</span></h2>
      <input
        type="range"
        aria-label="Spin speed"
        min={slowest}
        max={fastest}
        step="5"
        value={@settings.tempo}
        on.input={choose(Settings { ..@settings, tempo: value })}
      />
    </div>
    <SoakLadder bars={saved.next_plan.soak_bars}/>
  </fieldset>
  <fieldset class="controls device" aria-label="Your device" disabled={performance.is_in_round}>
    <SavedDelay/>
    <label>
      <input
        type="checkbox"
        role="switch"
        checked={@settings.hears_taps}
        on.change={saved.choose(Settings { ..@settings, hears_taps: checked })}
      />
      "Hear my taps"
    </label>
  </fieldset>
}

view Program(part: Pattern) {
  live is_chosen = saved.settings.pattern == part

  <label class="program" id={if @is_chosen { "chosen" } else { none }}>
    <input
      type="radio"
      name="program"
      aria-label="{part.title()}: {part.hint()}"
      checked={@is_chosen}
      on.change={
        choose(Settings { ..saved.settings, pattern: part })
        reveal_chosen()
      }
    />
    <span><b>{part.title()}</b> <small>{part.hint()}</small></span>
    <Dots part={part}/>
  </label>
}

view OwnProgram(own: Own) {
  <div class="own">
    <Program part={:own(own)}/>
    <button
      class="ghost icon"
      aria-label="Change {own.name}"
      on.click={pegging.open(Draft { id: own.id, name: own.name, grid: own.grid })}
    >
      <Icon name={icons.pencil}/>
    </button>
    <button class="ghost icon" aria-label="Delete {own.name}" on.click={ask_to_delete(own)}>
      <Icon name={icons.trash_2}/>
    </button>
  </div>
}

action ask_to_delete(own: Own) {
  skip if running

  performance.stop()
  detail = "Its soak goes with it, and its rounds stay in the log."
  if await dialog.confirm(
    "Delete {own.name}?",
    detail: detail,
    accept: "Delete",
    is_destructive: true,
  ) {
    was_chosen = saved.settings.pattern == :own(own)
    saved.delete_program(own.id)
    if was_chosen { reveal_chosen() }
    Window.focus("new-program")
  }
}

view NewProgram() {
  <button id="new-program" disabled={saved.programs.is_full()} on.click={pegging.open(Draft {})}>
    <Icon name={icons.plus}/>
    "Peg out a rhythm"
  </button>
  if saved.programs.is_full() { <p id="no-room">{pegging.explain(:no_room)}</p> }
}

view SoakLadder(bars: Int) {
  <div>
    <h2>"Soak " <span id="soak">"{bars} bars"</span></h2>
    <ol class="ladder" aria-hidden="true">
      for length in soak_lengths {
        <li class.passed={length < bars} class.reached={length == bars}>{length}</li>
      }
    </ol>
    <p>
      "Only a steady round that counts lengthens it. "
      if bars > soak_lengths[0] {
        <button class="link" on.click={saved.shorten_soak()}>"Shorten it"</button>
      }
    </p>
  </div>
}

view SavedDelay() {
  <div>
    <h2>"Delay " <span id="saved-delay">"{saved.delay else usual_delay} ms"</span></h2>
    <p id="delay-advice">
      if saved.delay is none {
        "That stands in until you play Cottons. "
      } else {
        "Saved from Cottons. "
      }
      "Play Cottons again after changing speakers or headphones."
    </p>
  </div>
}
