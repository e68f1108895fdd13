import test_tabs { css, open_tab, wait }
import ./helpers { FakeSpeaker, cue, first_plan, log_rows, play_with, verdict }
import ./music/speaker { Speaker }

with test_tabs, Speaker = FakeSpeaker {}

test "the band is on stage, under a sock for each stroke" {
  tab = open_tab("/")
  expect tab.count(css("[data-musician]")) == 5 and tab.count(css(".sock")) == 4
}

test "a round goes through the cycle" {
  tab = open_tab("/")
  tab.click("Start the wash")
  wait(1300ms)
  expect tab.texts(css("[aria-current=step]")) == ["Fill 1 bar"]
  expect tab.texts(css(".display")) == ["3"]
  wait(1750ms)
  expect tab.texts(css("[aria-current=step]")) == ["Wash 4 bars"]
  expect tab.attribute(css(".sock.sounding"), "data-slot") == "4"
  wait(9s)
  expect cue(tab) == "The band is soaking. Keep tapping!"
  wait(4800ms)
  expect tab.texts(css("[aria-current=step]")) == ["Spin 2 bars"]
  wait(6s)
  expect tab.is_enabled("Start the wash")
  expect Speaker.play.calls.size == 1
}

test "README.md's first round gets the report that it shows" {
  tab = open_tab("/")
  wash = List.filled_by(16, beat => 2400 + 600 * beat)
  soak = List.filled_by(8, beat => 12_000 + 588 * beat)
  play_with(tab, first_plan, (wash + soak).map(time => time + 50), () => tab.press("j"))

  expect verdict(tab) == ["A steady spin!", "The soak grows to 3 bars."]
  expect tab.texts(css(".checks li")) == [
    "Drifted up to 96 ms within the limit of 150 ms",
    "Wobbled by 0 ms within the limit of 30 ms",
    "0 missed or stray within the limit of 1",
  ]
  expect tab.texts(css(".word")) == ["Rushing", "Straight", "Smooth"]
  expect tab.texts(css(".detail"))[0]
    == "You played at 102.0 BPM against the band's 100, and were 96 ms early when it came back."
  expect tab.has_text(css("#delay"), "While the band played, your taps arrived 50 ms late.")
  expect log_rows(tab).size == 1
}
