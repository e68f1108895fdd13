// What the page says after a round.
import icons { Icon }
import ../performance
import ../rules/report { Outcome, Report }
import ../rules/soak { is_earned, longest_soak }
import ../rules/steadiness { Marks, wobble_limit }
import ../rules/timing { Habit }
import ../saved
import ./charts { HabitChart, SilenceChart }
import ./replay { Replay, ReplayButton }
import ./stage
import ./wording

// A delay this long may really be the right rhythm in the wrong place, such as offbeats on the
// beat.
const suspicious_delay = 200

// The focus comes here, and not to a button, since the player may well still be tapping Space.
pub view Results(outcome: Outcome) {
  <section
    id="results"
    aria-label="Your round"
    tabindex="-1"
    autofocus
    on.mount={Window.scroll_to("results")}
    on.keydown.space={if event.target_is_self { event.prevent_default() }}
  >
    match outcome {
      :measured(round) => <Measured round={round}/>
      :quiet_wash => <Unmeasured>
        "Tap along while the band plays too. That's when your device's delay is measured."
      </Unmeasured>
      :quiet_soak => <Unmeasured>
        "When the band stops, keep tapping the whole part until it comes back."
      </Unmeasured>
    }
  </section>
}

view Unmeasured(children: view()) {
  <header>
    <div>
      <h2>"Too few taps to measure"</h2>
      <p id="consequence">children()</p>
    </div>
    <NextRound/>
  </header>
}

view NextRound() {
  <button class="primary" on.click={stage.start_round(saved.next_plan)}>
    <Icon name={icons.rotate_cw}/>"Next round"
  </button>
}

view Measured(round: Report) {
  live marks = Marks(round)

  <header>
    <div>
      <h2>{title(round.counts(), @marks.is_steady())}</h2>
      <p id="consequence">
        if not round.counts() { "This round doesn't count. " }
        {consequence(round)}
      </p>
    </div>
    <Checks marks={@marks}/>
    <NextRound/>
  </header>
  if not round.counts() { <Mismatch round={round}/> }
  <div class="playback">
    <SilenceChart round={round} playhead={replay.playhead}/>
    <Replay round={round}/>
  </div>
  <div class="findings">
    for habit in Habit.all { <Finding round={round} habit={habit}/> }
  </div>
  <DelayNote round={round}/>
}

table title(counts: Bool, is_steady: Bool) -> Str {
  false | _     => "Off the socks?"
  true  | true  => "A steady spin!"
  true  | false => "Not steady yet"
}

// While a report is showing, the soak can be shortened, or another tab can lengthen it. The program
// can be given other socks or deleted, too.
fn consequence(round: Report) -> Text {
  (before, bars) = (performance.own_soak, saved.soak_bars(round.plan.pattern))
  if round.plan.pattern is :own(played) and not saved.programs.still_has(played) {
    if saved.programs.find(played.id) is none { return "This program has been deleted." }
    change = if bars == before { "stays at" } else { "is now" }
    return "This program's socks have changed since the round began. The soak {change} {bars} bars."
  }

  if bars > before and is_earned(round, before) { return "The soak grows to {bars} bars." }
  if bars != before { return "The soak is now {bars} bars." }
  if bars == longest_soak {
    "The soak stays at {bars} bars, the longest there is."
  } else {
    "The soak stays at {bars} bars."
  }
}

view Mismatch(round: Report) {
  <p id="mismatch">
    "Its delay was {round.delay} ms, too far from the {round.known_delay} ms that "
    if performance.known_delay is none {
      "stands in until Cottons measures yours. "
    } else {
      "was saved. "
    }
    "Check that you're tapping the part on the socks, or play Cottons to measure your delay."
  </p>
}

view Checks(marks: Marks) {
  <ul class="checks">
    <Check has_passed={marks.stayed_close()} limit="{marks.drift_limit} ms">
      "Drifted up to {marks.drift} ms"
    </Check>
    <Check has_passed={marks.was_even()} limit="{wobble_limit} ms">
      "Wobbled by {marks.wobble} ms"
    </Check>
    <Check has_passed={marks.kept_going()} limit="{marks.mistake_limit()}">
      "{marks.mistakes} missed or stray"
    </Check>
    if marks.has_stopped_early {
      <li class="failed">
        <Icon name={icons.circle_x}/>
        <span>"Stopped early " <small>"with no tap in the last bar"</small></span>
      </li>
    }
  </ul>
}

view Check(has_passed: Bool, limit: Str, children: view()) {
  <li class.failed={not has_passed}>
    <Icon name={if has_passed { icons.circle_check } else { icons.circle_x }}/>
    <span>
      children() " "
      <small>"{if has_passed { "within" } else { "over" }} the limit of {limit}"</small>
    </span>
  </li>
}

view Finding(round: Report, habit: Habit) {
  <article class={habit.name}>
    <h3>{habit.name}</h3>
    <p class="word">{wording.headline(round, habit)}</p>
    <p class="detail">{wording.detail(round, habit)}</p>
    <HabitChart round={round} habit={habit}/>
    <ReplayButton round={round} only={habit}>"Hear only the {habit.name}"</ReplayButton>
  </article>
}

view DelayNote(round: Report) {
  <p id="delay">
    "While the band played, your taps arrived {wording.early_or_late(F64(round.delay))}. "
    "That's taken as your device's delay, and is left out of everything above."
    if round.delay >= suspicious_delay {
      " It's a long one, so unless your sound is wireless, check that you're tapping on the socks."
    }
    if round.plan.pattern == :eighths and performance.known_delay is none {
      " Eighths can hide a long delay, and then your swing reads backward. "
      "If your sound is wireless, play a round of Cottons first."
    } else if round.plan.pattern.repeats_within_beat() and performance.known_delay is none {
      " This part can hide a long delay. If your sound is wireless, play a round of Cottons first."
    }
  </p>
}
