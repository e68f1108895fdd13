import test_tabs { BrowserTab, css, open_tab, wait }
import ../helpers {
  FakeSpeaker, add_program, first_plan, logged_names, logged_rhythms, peg, pegged, place, play,
  play_with, shown_soak, verdict,
}
import ../music/speaker { Speaker }
import ../rules/plan { Plan }
import ../rules/player { Player, own, son_clave }

with test_tabs, Speaker = FakeSpeaker {}

fn reasons(tab: BrowserTab) -> List<Text> { tab.texts(css("#pegging [role=alert] p")) }

fn listed(tab: BrowserTab) -> List<Text> { tab.texts(css(".program b")) }

// When the part's strokes come in the first bar of whatever was played last.
fn strokes_heard() -> List<Int> {
  notes = Speaker.play.calls[Speaker.play.calls.size - 1].args.notes
  notes.filter(note => note.voice == :clave and note.time < 2400).map(note => note.time)
}

test "a son clave is added, heard and played, and outlasts a reload" {
  set_time_limit(120s)
  tab = open_tab("/")
  tab.click("Peg out a rhythm")
  for key in ["S", "o", "n", "space", "c", "l", "a", "v", "e"] { tab.press(key) }

  expect tab.value("Name") == "Son clave" and Speaker.strike.calls.size == 0
  expect tab.texts(css(".place")).join(" ") == "1 e & a 2 e & a 3 e & a 4 e & a"
  peg(tab, son_clave)
  tab.click("Save")
  expect tab.count(css("#pegging")) == 0 and listed(tab)[5..] == ["Son clave"]
  expect tab.is_checked("Son clave: Your own") and shown_soak(tab) == "2 bars"
  expect tab.count(css(".sock")) == 5

  tab.click("Hear the part")
  expect strokes_heard() == [0, 450, 900, 1500, 1800]
  play(tab, Player { delay: 50 }, plan: Plan { ..first_plan, pattern: own(son_clave) })
  expect tab.is_visible("A steady spin!") and tab.is_visible("10 of 10 strokes tapped")

  tab.reload()
  expect tab.is_checked("Son clave: Your own")
  expect tab.texts(css("#soak, #saved-delay")) == ["3 bars", "50 ms"]
  expect tab.has_text(css("#delay-advice"), "That stands in until you play Cottons.")
}

test "a refusal gives its reason, and keeps the work" {
  tab = open_tab("/")
  tab.click("Peg out a rhythm")
  expect reasons(tab) == []
  for (name, grid, reason) in [
    ("Mine", "x...x...x.......", "That's too few socks. Peg on at least 4."),
    ("Mine", "xx.x...x........", "There's a gap of 9 sixteenths."),
    ("Mine", "x..x..x.x..x..x.", "That's already the rhythm of Mixed colors."),
    (" cottons ", son_clave, "That name is taken, by Cottons."),
    ("  ", son_clave, "Give it a name."),
    ("Twenty-five characters!!!", son_clave, "That name is over 24 characters."),
  ] {
    tab.type("Name", name)
    peg(tab, grid)
    tab.click("Save")
    expect reasons(tab).size == 1 and reasons(tab)[0].starts_with(reason)
    expect tab.value("Name") == name and pegged(tab) == grid and listed(tab).size == 5
  }

  tab.type("Name", " Mine ")
  peg(tab, "xx.x....x.......")
  expect reasons(tab) == []
  tab.click("Save")
  expect listed(tab)[5..] == ["Mine"]
}

test "there's no room for a ninth, even if it was begun before another window saved the eighth" {
  set_time_limit(120s)
  (first, second) = (open_tab("/"), open_tab("/"))
  for i in 1..=7 {
    add_program(first, "No. {i}", "x".repeat(8 + i).pad_end(16, '.'))
  }

  expect first.count(css("#no-room")) == 0
  second.click("Peg out a rhythm")
  add_program(first, "No. 8", "x".repeat(16))
  no_room = "You have eight programs of your own, and there's no room for a ninth."
  expect first.texts(css("#no-room")) == [no_room] and first.is_disabled("Peg out a rhythm")

  second.type("Name", "No. 9")
  peg(second, son_clave)
  second.click("Save")
  expect reasons(second) == [no_room] and listed(second).size == 13
}

test "any draft can be heard and drummed along with, and cancelling changes nothing" {
  tab = open_tab("/")
  tab.click("Delicates: Only the offbeats")
  tab.click("Peg out a rhythm")
  tab.type("Name", "Mine")
  peg(tab, ".x....x.........")
  tab.click(css("#hear-draft"))
  tab.press("j")
  expect strokes_heard() == [150, 900] and Speaker.strike.calls.size == 1

  // A new sock stops the old part, and Escape stops the new one before it cancels anything.
  peg(tab, son_clave)
  expect tab.texts(css("#hear-draft")) == ["Hear the part"]
  tab.click(css("#hear-draft"))
  wait(500ms)
  expect tab.texts(css(".place.sounding")) == ["a"]
  tab.press("escape")
  expect tab.texts(css("#hear-draft")) == ["Hear the part"] and pegged(tab) == son_clave

  if each(true, false) { tab.press("escape") } else { tab.click("Cancel") }
  expect tab.count(css("#pegging")) == 0 and listed(tab).size == 5
  expect tab.is_checked("Delicates: Only the offbeats") and tab.count(css(".sock")) == 4
  expect tab.stored(:local, "programs") is none
  tab.click("Peg out a rhythm")
  expect tab.value("Name") == "" and pegged(tab) == "................"
}

test "socks can be pegged by the keyboard alone" {
  tab = open_tab("/")
  tab.focus("Peg out a rhythm")
  tab.press("enter")
  tab.press("m")
  for mark in son_clave.bytes {
    tab.press("tab")
    if mark == 'x' { tab.press("space") }
  }

  for _ in 0..3 { tab.press("tab") }

  tab.press("enter")
  expect tab.is_checked("m: Your own") and tab.count(css(".sock")) == 5
  expect Speaker.strike.calls.size == 0 and tab.is_focused("Peg out a rhythm")
}

test "on a phone, every place is in view and can take a finger" {
  set_time_limit(120s)
  tab = open_tab("/")
  tab.resize(360, 640)
  tab.tap("Peg out a rhythm")
  wait(1s)
  for slot in 0..16 {
    box = tab.bounding_box(place(slot))
    expect box.width >= 36.0 and box.height >= 44.0 and 0.0 <= box.x <= 360.0 - box.width
    if son_clave[slot] == 'x' { tab.tap(place(slot)) }
  }

  tab.type("Name", "W".repeat(24))
  tab.tap("Save")
  expect tab.count(css(".sock")) == 5 and not tab.overflows_horizontally(css("html"))
}

const rumba_clave = "x..x...x..x.x..."

fn warnings(tab: BrowserTab) -> List<Text> { tab.texts(css("#pegging [role=status] p")) }

test "a clave is renamed, given other socks in two windows, and deleted" {
  set_time_limit(120s)
  (tab, other) = (open_tab("/"), open_tab("/"))
  other.set_frame_rate(4)
  add_program(tab, "Son clave", son_clave)
  play(tab, Player { delay: 50 }, plan: Plan { ..first_plan, pattern: own(son_clave) })

  tab.click("Change Son clave")
  expect tab.value("Name") == "Son clave" and pegged(tab) == son_clave
  tab.type("Name", "Clave")
  expect warnings(tab) == []
  tab.click("Save")
  expect listed(tab)[5..] == ["Clave"] and shown_soak(tab) == "3 bars"

  tab.click("Change Clave")
  peg(tab, rumba_clave)
  expect warnings(tab) == ["Saving different socks puts this program's soak back to 2 bars."]
  tab.click("Save")
  expect shown_soak(tab) == "2 bars"

  plan = Plan { ..first_plan, pattern: own(rumba_clave) }
  other.click("Change Clave")
  peg(other, son_clave)
  play_with(tab, plan, Player { delay: 50 }.taps(plan), () => {
    tab.press("space")
    if other.count(css("#pegging")) == 1 { other.click("Save") }
    expect tab.count(css(".sock[data-slot='7']")) == 1
  })

  expect verdict(tab) == [
    "A steady spin!",
    "This program's socks have changed since the round began. The soak stays at 2 bars.",
  ]
  expect shown_soak(tab) == "2 bars" and tab.count(css(".sock[data-slot='6']")) == 1

  tab.click("Delete Clave")
  tab.click("Delete")
  expect tab.is_checked("Cottons: Straight pulse") and listed(tab).size == 5
  tab.reload()
  expect tab.is_checked("Cottons: Straight pulse")
  expect logged_names(tab) == ["Clave", "Son clave"]
    and logged_rhythms(tab) == [rumba_clave, son_clave]
}

test "a round still counts if another window only renames its program" {
  set_time_limit(120s)
  (tab, other) = (open_tab("/"), open_tab("/"))
  other.set_frame_rate(4)
  add_program(tab, "Son clave", son_clave)
  other.click("Change Son clave")
  other.type("Name", "Clave")
  plan = Plan { ..first_plan, pattern: own(son_clave) }
  play_with(tab, plan, Player { delay: 50 }.taps(plan), () => {
    tab.press("space")
    if other.count(css("#pegging")) == 1 { other.click("Save") }
  })

  expect tab.texts(css("#consequence")) == ["The soak grows to 3 bars."]
  expect listed(tab)[5..] == ["Clave"] and logged_names(tab) == ["Son clave"]
  expect logged_rhythms(tab) == [son_clave]
}

test "deleting asks first, and leaves another program chosen" {
  tab = open_tab("/")
  add_program(tab, "Son", son_clave)
  add_program(tab, "Rumba", rumba_clave)
  tab.click("Delete Son")
  expect tab.is_visible("Delete Son?")
  tab.click("Cancel")
  expect listed(tab)[5..] == ["Son", "Rumba"]

  tab.click("Delete Son")
  tab.click("Delete")
  expect listed(tab)[5..] == ["Rumba"] and tab.is_checked("Rumba: Your own")
  expect tab.is_focused("Peg out a rhythm")
}

test "a change that's cancelled chooses nothing, and one that's saved keeps its place in the list" {
  tab = open_tab("/")
  add_program(tab, "Son", son_clave)
  add_program(tab, "Rumba", rumba_clave)
  before = tab.stored(:local, "programs")
  tab.click("Change Son")
  peg(tab, rumba_clave)
  tab.click("Save")
  expect reasons(tab) == ["That's already the rhythm of Rumba."]
  tab.click("Cancel")
  expect tab.stored(:local, "programs") == before and tab.is_checked("Rumba: Your own")

  tab.click("Change Son")
  peg(tab, "x..x..x...x..x..")
  tab.click("Save")
  expect listed(tab)[5..] == ["Son", "Rumba"] and tab.is_checked("Son: Your own")
}

test "work on a program that another window deletes is saved as a new one" {
  (tab, other) = (open_tab("/"), open_tab("/"))
  add_program(tab, "Son", son_clave)
  tab.click("Change Son")
  other.click("Delete Son")
  other.click("Delete")
  tab.click("Save")
  expect listed(other)[5..] == ["Son"] and tab.is_checked("Son: Your own")
}

test "no program can be added, changed or deleted during a round" {
  tab = open_tab("/")
  add_program(tab, "Son", son_clave)
  buttons = ["Peg out a rhythm", "Change Son", "Delete Son"]
  expect buttons.all(button => tab.is_enabled(button))
  tab.click("Start the wash")
  expect buttons.all(button => tab.is_disabled(button))
}
