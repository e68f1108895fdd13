import test_tabs { css, open_tab, wait }
import ./helpers { FakeSpeaker, cue }
import ./music/speaker { Speaker }

with test_tabs, Speaker = FakeSpeaker {}

test "the band is on stage, under a sock for each stroke" {
  tab = open_tab("/")
  expect tab.count(css("[data-musician]")) == 5 and tab.count(css(".sock")) == 4
}

test "a round goes through the cycle" {
  tab = open_tab("/")
  tab.click("Start the wash")
  wait(1300ms)
  expect tab.texts(css("[aria-current=step]")) == ["Fill 1 bar"]
  expect tab.texts(css(".display")) == ["3"]
  wait(1750ms)
  expect tab.texts(css("[aria-current=step]")) == ["Wash 4 bars"]
  expect tab.attribute(css(".sock.sounding"), "data-slot") == "4"
  wait(9s)
  expect cue(tab) == "The band is soaking. Keep tapping!"
  wait(4800ms)
  expect tab.texts(css("[aria-current=step]")) == ["Spin 2 bars"]
  wait(6s)
  expect tab.is_enabled("Start the wash")
  expect Speaker.play.calls.size == 1
}
