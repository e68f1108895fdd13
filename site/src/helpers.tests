import test_tabs { BrowserTab, css, wait }
import ./music/score { Note, Voice }
import ./music/speaker { Speaker }
import ./rules/plan { Plan }
import ./rules/player { Player }

// A first visit's round. Its silence has slots 80 to 111, from 12,000 to 16,800 ms.
pub const first_plan = Plan { pattern: :pulse, tempo: 100, soak_bars: 2 }

// It starts at once, so a show's clock begins at the click.
pub data FakeSpeaker {}

pub FakeSpeaker is Speaker {
  fn play(self, _notes: [Note], _start: Int) -> Speaker.play { :playing(0.0) }

  fn strike(self, _voice: Voice) {}
  fn hush(self) {}
}

pub fn cue(tab: BrowserTab) -> Text { tab.texts(css(".cue")).join("") }

// Whether all of an element is in a window of that height.
pub fn is_in_view(tab: BrowserTab, target: Str, height: F64 = 800.0) -> Bool {
  box = tab.bounding_box(target)
  box.y >= 0.0 and box.y + box.height <= height
}

// Reads a drawn rhythm back, with an x for each stroke. `within` is a selector for what holds it.
pub fn drawn(tab: BrowserTab, within: Str) -> Text {
  List
    .filled_by(16, slot => tab.count(css("{within} .dots .stroke:nth-child({slot + 1})")))
    .map(strokes => if strokes == 1 { "x" } else { "." })
    .join("")
}

// The rhythms that the log draws, from its top row down.
pub fn logged_rhythms(tab: BrowserTab) -> List<Text> {
  rows = tab.count(css("#history tbody tr"))
  List.filled_by(rows, row => drawn(tab, "#history tbody tr:nth-child({row + 1})"))
}

// Starts a round and plays it out.
pub fn play_with(tab: BrowserTab, plan: Plan, times: [Int], tap: fn()) {
  tab.set_frame_rate(4)
  tab.click("Start the wash")
  play_out(plan, times, tap)
}

// In a round that has just begun, calls `tap` at each of the times, and waits for the end.
pub fn play_out(plan: Plan, times: [Int], tap: fn()) {
  var now = 0
  for time in times {
    wait(Duration.from_ms(time - now))
    now = time
    tap()
  }

  wait(Duration.from_ms(plan.start_of(:done) - now) + 1500ms)
}

pub fn play(tab: BrowserTab, player: Player, plan: Plan = first_plan) {
  play_with(tab, plan, player.taps(plan), () => tab.press("space"))
}
