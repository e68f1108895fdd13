import test_tabs { BrowserTab, css, open_blank_tab, open_tab }
import ../helpers {
  FakeSpeaker, add_program, choose_program, is_in_view, label, shown_soak, store_log,
  store_programs, store_soaks,
}
import ../music/speaker { Speaker }
import ../rules/logbook { Entry }

with test_tabs, Speaker = FakeSpeaker {}

test "the chosen part and speed are drawn, played and remembered" {
  tab = open_tab("/")
  tab.click("Mixed colors: Three, three, two")
  tab.type("Spin speed", "120")
  tab.reload()
  expect tab.texts(css("#tempo")) == ["120 BPM"]
  expect tab.count(css(".sock")) == 6
  for slot in [0, 3, 6, 8, 11, 14] { expect tab.count(css(".sock[data-slot='{slot}']")) == 1 }

  tab.click("Hear the part")
  clave = Speaker.play.calls[0].args.notes.filter(note => note.voice == :clave)
  expect clave[..4].map(note => note.time) == [0, 375, 750, 1000]
}

test "a new part stops a preview, but nothing can be changed during a round" {
  tab = open_tab("/")
  tab.click("Hear the part")
  expect tab.is_visible("Stop")
  tab.click("Delicates: Only the offbeats")
  expect not tab.is_visible("Stop")

  tab.click("Start the wash")
  expect tab.is_disabled("Spin speed") and tab.is_disabled("Cottons: Straight pulse")
}

test "taps can be silenced" {
  tab = open_tab("/")
  tab.click("Tap pad")
  tab.click("Hear my taps")
  tab.click("Tap pad")
  expect Speaker.strike.calls.size == 1
}

test "each part has its own soak, which can be shortened" {
  tab = open_tab("/")
  store_soaks(tab, [(:pulse, 3), (:offbeats, 8)])
  expect shown_soak(tab) == "3 bars"
  tab.click("Shorten it")
  expect shown_soak(tab) == "2 bars" and not tab.is_visible("Shorten it")
  tab.click("Delicates: Only the offbeats")
  expect shown_soak(tab) == "8 bars"
}

test "saved values that are out of range give the defaults" {
  tab = open_blank_tab()
  tab.store(:local, "ladder", `{"rungs":[["pulse",7]]}`)
  tab.store(:local, "settings", `{"tempo":0}`)
  tab.visit("/")
  expect tab.texts(css("#tempo, #soak")) == ["100 BPM", "2 bars"]
}

// Opens the page with eight programs of one's own, and a round of the last in the log.
fn open_full(width: Int) -> (BrowserTab, List<Pattern>) {
  tab = open_blank_tab()
  tab.resize(width, 800)
  programs = List.filled_by(
    8,
    i => ("{"W".repeat(3 * i + 2)}{i}", "xx.....x{"x".repeat(i + 1)}".pad_end(16, fill: '.')),
  )

  // The row can only be played again if its soak has been earned.
  all = presets.list() + store_programs(tab, programs, soak_bars: 16)
  store_log(tab, [
    Entry {
      number: 1,
      pattern: all[12],
      tempo: 100,
      soak_bars: 16,
      landing: -130,
      lilt: -100,
      wobble: 19,
      was_steady: false,
    },
  ])

  tab.visit("/")
  (tab, all)
}

// Whether the list is scrolled so as to show the chosen program, give or take a pixel.
fn shows_chosen(tab: BrowserTab) -> Bool {
  (list, row) = (tab.bounding_box(css("[role=radiogroup]")), tab.bounding_box(css("#chosen")))
  row.y >= list.y - 1.0 and row.y + row.height <= list.y + list.height + 1.0
}

fn shows_all_together(tab: BrowserTab) -> Bool {
  ["Tap pad", "Spin speed", css("#tempo"), css("#soak"), css(".ladder"), "Start the wash"].all(
    target => is_in_view(tab, target)
  )
}

test "with thirteen programs, the picture, the speed, the soak and Start are seen together" {
  set_time_limit(120s)
  (tab, all) = open_full(each(1280, 900))
  expect shows_all_together(tab)

  for part in all[1..] {
    tab.press_in(css("#chosen input"), "down")
    expect tab.is_checked(label(part)) and shows_chosen(tab) and shows_all_together(tab)
  }

  tab.scroll_by(css("[role=radiogroup]"), 0.0, -1000.0)
  expect not shows_chosen(tab) and shows_all_together(tab)
  for part in all {
    choose_program(tab, part)
    expect tab.is_checked(label(part)) and shows_all_together(tab)
  }
}

test "the list shows a program that's chosen by Again, a reload, a deletion or a save" {
  set_time_limit(120s)
  (tab, all) = open_full(1280)
  tab.click("Again, round 1")
  expect tab.is_checked(label(all[12])) and shows_chosen(tab) and shows_all_together(tab)
  tab.press("escape")
  tab.reload()
  expect shows_chosen(tab) and shows_all_together(tab)

  tab.click("Delete {all[12].title()}")
  tab.click("Delete")
  expect tab.is_checked(label(:pulse)) and shows_chosen(tab)

  add_program(tab, "New", "x...x...xx......")
  expect tab.is_checked("New: Your own") and shows_chosen(tab)
}

test "a phone opens on the picture, whichever program is chosen" {
  set_time_limit(120s)
  (tab, all) = open_full(390)
  choose_program(tab, all[12])
  tab.visit("/?later")
  expect tab.is_checked(label(all[12])) and is_in_view(tab, "Tap pad")
}

test "the log's buttons are within the window at any width, even beside the longest name" {
  set_time_limit(120s)
  (tab, _) = open_full(1280)
  for width in [360, 768, 770, 900, 1215, 1216] {
    tab.resize(width, 800)
    (log, button) = (tab.bounding_box(css("#history")), tab.bounding_box("Again, round 1"))
    expect button.x + button.width <= log.x + log.width + 1.0
    expect not tab.overflows_horizontally(css("html"))
  }
}
