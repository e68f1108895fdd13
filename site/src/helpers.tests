// What the page's tests share: a speaker, and ways to set the page up, read it and play on it.
import json
import test_tabs { BrowserTab, css, open_tab, wait }
import ./music/score { Note, Voice }
import ./music/speaker { Speaker }
import ./rules/ladder
import ./rules/logbook { Entry }
import ./rules/pattern { Pattern }
import ./rules/plan { Plan, SoakBars }
import ./rules/player { Player, Playing }
import ./rules/rack

// A first visit's round. Its silence has slots 80 to 111, from 12,000 to 16,800 ms.
pub const first_plan = Plan { pattern: :pulse, tempo: 100, soak_bars: 2 }

// It starts at once, so a show's clock begins at the click.
pub data FakeSpeaker {}

pub FakeSpeaker is Speaker {
  fn play(self, _notes: [Note], _start: Int) -> Speaker.play { :playing(0.0) }

  fn strike(self, _voice: Voice) {}
  fn hush(self) {}
}

pub fn cue(tab: BrowserTab) -> Text { tab.texts(css(".cue")).join("") }

// The report's heading, and what it says about the soak.
pub fn verdict(tab: BrowserTab) -> List<Text> { tab.texts(css("#results h2, #consequence")) }

pub fn report_title(tab: BrowserTab) -> Text { tab.texts(css("#results h2")).join("") }

// The chosen program's soak, as the panel shows it.
pub fn shown_soak(tab: BrowserTab) -> Text { tab.texts(css("#soak")).join("") }

pub fn log_rows(tab: BrowserTab) -> List<Text> { tab.texts(css("#history tbody tr")) }

pub fn logged_names(tab: BrowserTab) -> List<Text> {
  tab.texts(css("#history tbody td:nth-child(2)"))
}

// Whether all of an element is in a window of that height.
pub fn is_in_view(tab: BrowserTab, target: Str, height: F64 = 800.0) -> Bool {
  box = tab.bounding_box(target)
  box.y >= 0.0 and box.y + box.height <= height
}

// Reads a drawn rhythm back, with an x for each stroke. `within` is a selector for what holds it.
pub fn drawn(tab: BrowserTab, within: Str) -> Text {
  List
    .filled_by(16, slot => tab.count(css("{within} .dots .stroke:nth-child({slot + 1})")))
    .map(strokes => if strokes == 1 { "x" } else { "." })
    .join("")
}

// The rhythms that the log draws, from its top row down.
pub fn logged_rhythms(tab: BrowserTab) -> List<Text> {
  rows = tab.count(css("#history tbody tr"))
  List.filled_by(rows, row => drawn(tab, "#history tbody tr:nth-child({row + 1})"))
}

pub fn label(part: Pattern) -> Text { "{part.title()}: {part.hint()}" }

pub fn choose_program(tab: BrowserTab, part: Pattern) { tab.click(label(part)) }

// The label of one of the sixteen places in the dialog for pegging out a rhythm.
pub fn place(slot: Int) -> Text {
  if slot % 4 == 0 { return "Beat {slot / 4 + 1}" }
  "The {["e", "&", "a"][slot % 4 - 1]} of {slot / 4 + 1}"
}

pub fn pegged(tab: BrowserTab) -> Text {
  List
    .filled_by(16, slot => tab.attribute(place(slot), "aria-pressed"))
    .map(pressed => if pressed == "true" { "x" } else { "." })
    .join("")
}

pub fn peg(tab: BrowserTab, grid: Str) {
  before = pegged(tab)
  for slot in 0..16 {
    if before[slot] != grid[slot] { tab.click(place(slot)) }
  }
}

pub fn add_program(tab: BrowserTab, name: Str, grid: Str) {
  tab.click("Peg out a rhythm")
  tab.type("Name", name)
  peg(tab, grid)
  tab.click("Save")
}

// These four write to the browser's storage, as another tab would. Each replaces what was there.
pub fn store_soaks(tab: BrowserTab, bars: [(Pattern, Int)]) {
  tab.store(:local, "ladder", json.encode(ladder.earned(bars)))
}

// Returns the programs, which are given as (name, grid).
pub fn store_programs(
  tab: BrowserTab,
  programs: [(Text, Text)],
  soak_bars: Int = 2,
) -> List<Pattern> {
  all = rack.earned(programs, soak_bars)
  tab.store(:local, "programs", json.encode(all))
  all.all().map(own => Pattern.own(own))
}

pub fn store_log(tab: BrowserTab, entries: List<Entry>) {
  tab.store(:local, "log", json.encode(entries))
}

pub fn store_delay(tab: BrowserTab, ms: Int) { tab.store(:local, "device", "\{\"delay\":{ms}\}") }

// A steady round of Cottons at 100 BPM.
pub fn log_entry(number: Int, soak_bars: SoakBars = 2) -> Entry {
  Entry {
    number: Size(number),
    pattern: :pulse,
    tempo: 100,
    soak_bars,
    landing: -30,
    lilt: 0,
    wobble: 9,
    was_steady: true,
  }
}

// Opens the page with the plan's program and speed chosen, and its soak earned.
pub fn open_at(plan: Plan) -> BrowserTab {
  tab = open_tab("/")
  match plan.pattern {
    :own(own) => _ = store_programs(tab, [(own.name, own.grid)], soak_bars: plan.soak_bars)
    else => store_soaks(tab, [(plan.pattern, plan.soak_bars)])
  }

  choose_program(tab, plan.pattern)
  tab.type("Spin speed", "{plan.tempo}")
  tab
}

// Starts a round and plays it out.
pub fn play_with(tab: BrowserTab, plan: Plan, times: [Int], tap: fn()) {
  tab.set_frame_rate(4)
  tab.click("Start the wash")
  play_out(plan, times, tap)
}

// In a round that has just begun, calls `tap` at each of the times, and waits for the end.
pub fn play_out(plan: Plan, times: [Int], tap: fn()) {
  var now = 0
  for time in times {
    wait(Duration.from_ms(time - now))
    now = time
    tap()
  }

  wait(Duration.from_ms(plan.start_of(:done) - now) + 1500ms)
}

// Starts a round, and taps it with Space at each of the times.
pub fn play_taps(tab: BrowserTab, plan: Plan, times: [Int]) {
  play_with(tab, plan, times, () => tab.press("space"))
}

pub fn play(tab: BrowserTab, player: Player, plan: Plan = first_plan) {
  play_taps(tab, plan, player.taps(plan))
}

// Opens the page at a plan, and plays the round that `player.report_by` would.
pub fn open_and_play(plan: Plan, error: fn(Int) -> Int) -> BrowserTab {
  tab = open_at(plan)
  play_taps(tab, plan, Playing(plan, error).cut_off().times())
  tab
}
