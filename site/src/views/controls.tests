import test_tabs { css, open_blank_tab, open_tab }
import ../helpers { FakeSpeaker }
import ../music/speaker { Speaker }

with test_tabs, Speaker = FakeSpeaker {}

test "the chosen part and speed are drawn, played and remembered" {
  tab = open_tab("/")
  tab.click("Mixed colors: Three, three, two")
  tab.type("Spin speed", "120")
  tab.reload()
  expect tab.texts(css("#tempo")) == ["120 BPM"]
  expect tab.count(css(".sock")) == 6
  for slot in [0, 3, 6, 8, 11, 14] { expect tab.count(css(".sock[data-slot='{slot}']")) == 1 }

  tab.click("Hear the part")
  clave = Speaker.play.calls[0].args.notes.filter(note => note.voice == :clave)
  expect clave[..4].map(note => note.time) == [0, 375, 750, 1000]
}

test "a new part stops a preview, but nothing can be changed during a round" {
  tab = open_tab("/")
  tab.click("Hear the part")
  expect tab.is_visible("Stop")
  tab.click("Delicates: Only the offbeats")
  expect not tab.is_visible("Stop")

  tab.click("Start the wash")
  expect tab.is_disabled("Spin speed") and tab.is_disabled("Cottons: Straight pulse")
}

test "taps can be silenced" {
  tab = open_tab("/")
  tab.click("Tap pad")
  tab.click("Hear my taps")
  tab.click("Tap pad")
  expect Speaker.strike.calls.size == 1
}

test "each part has its own soak, which can be shortened" {
  tab = open_tab("/")
  tab.store(:local, "ladder", `{"rungs":[["pulse",1],["offbeats",4]]}`)
  expect tab.texts(css("#soak")) == ["3 bars"]
  tab.click("Shorten it")
  expect tab.texts(css("#soak")) == ["2 bars"] and not tab.is_visible("Shorten it")
  tab.click("Delicates: Only the offbeats")
  expect tab.texts(css("#soak")) == ["8 bars"]
}

test "saved values that are out of range give the defaults" {
  tab = open_blank_tab()
  tab.store(:local, "ladder", `{"rungs":[["pulse",7]]}`)
  tab.store(:local, "settings", `{"tempo":0}`)
  tab.visit("/")
  expect tab.texts(css("#tempo, #soak")) == ["100 BPM", "2 bars"]
}
