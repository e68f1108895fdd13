import test_tabs { css, open_tab, wait }
import ../helpers { FakeSpeaker, play }
import ../music/speaker { Speaker }
import ../rules/player { Player }

with test_tabs, Speaker = FakeSpeaker {}

test "each button plays what it says, with the beeps if they're asked for" {
  tab = open_tab("/")
  play(tab, Player { slope: -6 })
  tab.click("Hear the band in your head")
  tab.click("Hear only the lilt")
  tab.click("Beep the real beat over it")
  expect tab.texts(css("[aria-pressed=true]")) == ["Hear only the lilt"]

  // The silence's second bar is due at 14,400 ms, and the player got there 96 ms early.
  replays = Speaker.play.calls[1..].map(call => call.args.notes)
  expect replays.map(notes => notes.first_where(note => note.slot == 96)?.time)
    == [14_304, 14_400, 14_400]
  expect replays.map(notes => notes.count(note => note.voice == :high_beep)) == [0, 0, 8]

  tab.click("Hear only the lilt")
  expect tab.count(css("[aria-pressed=true]")) == 0
}

test "a replay sweeps the chart and ends, and isn't counted as another round" {
  tab = open_tab("/")
  play(tab, Player {})
  tab.set_frame_rate(60)
  tab.click("Hear the band in your head")
  wait(4800ms)
  across = (tab.attribute(css(".playhead"), "x1") else "").replace("%", "").to_float() else 0.0
  expect across.is_near(50.0, 0.5)

  wait(6s)
  expect tab.count(css(".playhead")) == 0 and tab.is_visible("The soak grows to 3 bars.")
}
