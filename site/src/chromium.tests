// These run in Chromium, with the real Web Audio.
import test_tabs { becomes_true, css, open_tab, wait }
import ./helpers { cue }

with test_tabs

test "a round plays to its end on a phone's screen" {
  set_time_limit(120s)
  tab = open_tab("/")
  tab.resize(360, 700)
  tab.set_frame_rate(4)
  tab.click("Start the wash")
  expect becomes_true(15s, () => cue(tab) == "The band is soaking. Keep tapping!")
  wait(12s)
  expect tab.is_visible("Too few taps to measure")
  expect not tab.overflows_horizontally(css("html"))
}

test "nothing that's done at random breaks the page" {
  set_time_limit(120s)
  tab = open_tab("/")
  tab.set_frame_rate(4)
  tab.run_random_steps(40)
}
