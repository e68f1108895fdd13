// Playing a round from the log again.
import test_tabs { BrowserTab, css, open_blank_tab, open_tab, wait }
import ./helpers {
  FakeSpeaker, add_program, cue, first_plan, is_in_view, log_entry, log_rows, logged_rhythms, play,
  play_out, store_log, store_soaks, verdict,
}
import ./music/speaker { Speaker }
import ./rules/plan { Plan }
import ./rules/player { Player, own, son_clave }
import ./rules/soak { soak_lengths }

with test_tabs, Speaker = FakeSpeaker {}

const exact = Player { delay: 50 }

fn again(number: Int) -> Text { "Again, round {number}" }

// Plays a round that has just begun.
fn finish(tab: BrowserTab, player: Player, plan: Plan) {
  play_out(plan, player.taps(plan), () => tab.press("space"))
}

// The soak on the strip under the picture, and the one on the panel.
fn soaks(tab: BrowserTab) -> List<Text> { tab.texts(css(".cycle li:nth-child(3), #soak")) }

// Expects a round that has just begun to fall silent and come back at those times.
fn expect_silence(from: Int, to: Int) {
  notes = Speaker.play.calls[Speaker.play.calls.size - 1].args.notes
  expect notes.any(note => from - 600 <= note.time < from)
  expect notes.first_where(note => note.time > from)?.time == to
}

test "a shorter soak is played once and costs nothing, and the program's own still grows" {
  set_time_limit(120s)
  tab = open_tab("/")
  play(tab, Player { ..exact, slope: -3 })
  first_row = "1 Cottons 100 2 bars 96 ms early straight 0 ms Steady Again"
  expect log_rows(tab) == [first_row] and verdict(tab)[1] == "The soak grows to 3 bars."

  tab.click("Heavy duty: Samba's telecoteco")
  tab.type("Spin speed", "120")
  tab.click(again(1))
  expect tab.is_checked("Cottons: Straight pulse") and tab.texts(css("#tempo")) == ["100 BPM"]
  expect soaks(tab) == ["Soak 2 bars", "3 bars"]
  expect_silence(12_000, 16_800)
  finish(tab, exact, first_plan)
  expect log_rows(tab) == ["2 Cottons 100 2 bars dead on straight 0 ms Steady Again", first_row]
  expect verdict(tab) == ["A steady spin!", "The soak stays at 3 bars."]

  three_bars = Plan { ..first_plan, soak_bars: 3 }
  tab.click("Next round")
  expect soaks(tab) == ["Soak 3 bars", "3 bars"]
  finish(tab, Player { ..exact, slope: -6 }, three_bars)
  expect log_rows(tab)[0] == "3 Cottons 100 3 bars 288 ms early straight 0 ms Not steady Again"
  tab.click(again(3))
  finish(tab, exact, three_bars)
  expect log_rows(tab)[0] == "4 Cottons 100 3 bars dead on straight 0 ms Steady Again"
  expect verdict(tab) == ["A steady spin!", "The soak grows to 4 bars."]

  // From the keyboard, in a sorted log.
  tab.click("Landed")
  sorted = log_rows(tab)
  expect sorted[1] == first_row
  tab.press_in(again(1), each("space", "enter"))
  expect soaks(tab) == ["Soak 2 bars", "4 bars"] and Speaker.play.calls.size == 5
  taps = Speaker.strike.calls.size
  tab.press("space")
  expect Speaker.strike.calls.size == taps + 1 and Speaker.play.calls.size == 5
  expect tab.is_disabled(again(3))
  wait(13s)
  expect cue(tab) == "The band is soaking. Keep tapping!"
  tab.press("escape")
  wait(20s)
  expect log_rows(tab) == sorted and soaks(tab) == ["Soak 4 bars", "4 bars"]
  tab.reload()
  expect log_rows(tab).size == 4 and soaks(tab) == ["Soak 4 bars", "4 bars"]

  // By today's delay, and not the one that the row was played with.
  delicates = Plan { ..first_plan, pattern: :offbeats }
  wireless = Player { delay: 250 }
  tab.click("Delicates: Only the offbeats")
  play(tab, exact, plan: delicates)
  tab.click("Cottons: Straight pulse")
  play(tab, wireless, plan: Plan { ..first_plan, soak_bars: 4 })
  tab.click(again(5))
  finish(tab, exact, delicates)
  expect verdict(tab) == ["Off the socks?", "This round doesn't count. The soak stays at 3 bars."]
  expect log_rows(tab).size == 6
  tab.click(again(5))
  finish(tab, wireless, delicates)
  expect log_rows(tab)[0] == "7 Delicates 100 2 bars dead on straight 0 ms Steady Again"
  expect verdict(tab) == ["A steady spin!", "The soak stays at 3 bars."]
  expect soaks(tab) == ["Soak 3 bars", "3 bars"]
}

test "the oldest row of a full log is still there after it's played again" {
  set_time_limit(120s)
  tab = open_tab("/")
  tab.set_frame_rate(4)
  store_log(tab, List.filled_by(100, i => log_entry(100 - i)))
  tab.click("Round")
  pressed = log_rows(tab)[0]
  tab.click(again(1))
  finish(tab, exact, first_plan)
  numbers = css("#history tbody td:first-child")
  expect log_rows(tab)[0] == pressed and tab.texts(numbers)[..3] == ["1", "3", "4"]

  // It's only spared from its own round.
  play(tab, exact, plan: Plan { ..first_plan, soak_bars: 3 })
  expect tab.texts(numbers)[..3] == ["3", "4", "5"]
}

fn last_cells(tab: BrowserTab) -> List<Text> { tab.texts(css("#history tbody td:last-child")) }

test "a renamed program is played under its new name, and a deleted one never again" {
  set_time_limit(120s)
  plan = Plan { pattern: own(son_clave), tempo: 90, soak_bars: 2 }
  tab = open_tab("/")
  add_program(tab, "Son clave", son_clave)
  tab.type("Spin speed", "90")
  play(tab, exact, plan: plan)
  tab.click("Change Son clave")
  tab.type("Name", "Clave")
  tab.click("Save")
  tab.click("Cottons: Straight pulse")
  tab.type("Spin speed", "100")
  tab.click("Hear the part")

  hushes = Speaker.hush.calls.size
  tab.click(again(1))
  expect Speaker.hush.calls.size > hushes and cue(tab) == "Four beeps, and you're in."
  expect tab.is_checked("Clave: Your own") and tab.texts(css("#tempo")) == ["90 BPM"]
  expect soaks(tab) == ["Soak 2 bars", "3 bars"]
  finish(tab, exact, plan)
  expect verdict(tab) == ["A steady spin!", "The soak stays at 3 bars."]
  expect log_rows(tab) == [
    "2 Clave 90 2 bars dead on straight 0 ms Steady Again",
    "1 Son clave 90 2 bars dead on straight 0 ms Steady Again",
  ]
  expect logged_rhythms(tab) == [son_clave, son_clave]

  deleted = List.filled(2, Text("This program has been deleted."))
  tab.click("Delete Clave")
  tab.click("Delete")
  expect last_cells(tab) == deleted and tab.count(css("#history tbody button")) == 0
  add_program(tab, "Clave", son_clave)
  expect tab.is_checked("Clave: Your own")
  expect last_cells(tab) == deleted and tab.count(css("#history tbody button")) == 0
}

test "a row waits while its program has other socks, and earns a soak once they're back" {
  set_time_limit(120s)
  plan = Plan { ..first_plan, pattern: own(son_clave) }
  tab = open_tab("/")
  add_program(tab, "Clave", son_clave)
  play(tab, exact, plan: plan)
  for shown in ["This program's socks have changed.", "Again"] {
    tab.click("Change Clave")
    tab.click("The a of 4")
    tab.click("Save")
    expect last_cells(tab) == [shown]
  }

  tab.click(again(1))
  finish(tab, exact, plan)
  expect verdict(tab) == ["A steady spin!", "The soak grows to 3 bars."]
}

test "on a phone, a touch plays a row that was saved before there were buttons" {
  set_time_limit(120s)
  plan = Plan { pattern: :tresillo, tempo: 120, soak_bars: 4 }
  tab = open_blank_tab()
  tab.add_touch_screen()
  tab.resize(390, 800)
  store_soaks(tab, [(:tresillo, 6)])
  tab.store(
    :local,
    "log",
    `[{"number":7,"pattern":"tresillo","tempo":120,"soak_bars":4,"landing":-30,"lilt":0,"wobble":9,"was_steady":true}]`,
  )
  tab.visit("/")
  tab.set_frame_rate(4)
  tab.hover(again(7))
  expect not is_in_view(tab, "Tap pad") and not tab.overflows_horizontally(css("html"))

  tab.tap(again(7))
  expect is_in_view(tab, "Tap pad") and is_in_view(tab, css(".cycle"))
  expect_silence(10_000, 18_000)
  finish(tab, exact, plan)
  expect tab.texts(css("#history tbody td:nth-child(-n + 4)"))[..4]
    == ["8", "Mixed colors", "120", "4 bars"]
  expect verdict(tab) == ["A steady spin!", "The soak stays at 6 bars."]
  expect soaks(tab) == ["Soak 6 bars", "6 bars"]
  expect not tab.overflows_horizontally(css("html"))
    and not tab.overflows_horizontally(css("#history table"))
}

const unearned = "This soak has to be earned again."

test "a row whose soak is longer than its program's waits until that's earned again" {
  set_time_limit(120s)
  tab = open_tab("/")
  play(tab, exact)
  play(tab, exact, plan: Plan { ..first_plan, soak_bars: 3 })
  tab.click("Shorten it")
  expect last_cells(tab) == ["Again", "Again"]
  tab.click("Shorten it")
  expect last_cells(tab) == [unearned, "Again"]
  tab.reload()
  expect last_cells(tab) == [unearned, "Again"] and tab.count(css("#history tbody button")) == 1

  play(tab, exact)
  expect verdict(tab) == ["A steady spin!", "The soak grows to 3 bars."]
  tab.click(again(2))
  expect_silence(12_000, 19_200)
  tab.press("escape")

  open_tab("/").click("Shorten it")
  expect last_cells(tab) == ["Again", unearned, "Again"]
}

test "a longer row also waits when its program's socks are changed and changed back" {
  set_time_limit(120s)
  plan = Plan { ..first_plan, pattern: own(son_clave) }
  tab = open_tab("/")
  add_program(tab, "Son clave", son_clave)
  play(tab, exact, plan: plan)
  play(tab, exact, plan: Plan { ..plan, soak_bars: 3 })
  for _ in 0..2 {
    tab.click("Change Son clave")
    tab.click("The a of 4")
    tab.click("Save")
  }

  expect soaks(tab) == ["Soak 2 bars", "2 bars"] and last_cells(tab) == [unearned, "Again"]
}

// The claim in performance.stet is tried on each round that this starts.
test "whatever a program's soak, just the rows of that length or less can be played" {
  set_time_limit(120s)
  tab = open_tab("/")
  tab.set_frame_rate(4)
  store_log(tab, soak_lengths.reversed().map(bars => log_entry(bars, soak_bars: bars)))
  store_soaks(tab, [(:pulse, 16), (:eighths, 16)])
  for earned in soak_lengths.reversed() {
    for bars in soak_lengths.filter(bars => tab.is_visible(again(bars))) {
      tab.click(again(bars))
      tab.press("escape")
    }

    expect last_cells(tab).reversed()
      == soak_lengths.map(bars => Text(if bars <= earned { "Again" } else { unearned }))
    if earned > 2 { tab.click("Shorten it") }
  }
}

test "a double click stops a replay, and starts one round" {
  set_time_limit(120s)
  tab = open_tab("/")
  store_log(tab, [log_entry(1)])
  tab.type("Spin speed", "130")
  play(tab, exact, plan: Plan { ..first_plan, tempo: 130 })
  tab.click("Hear the band in your head")
  tab.double_click(again(1))
  expect Speaker.play.calls.size == 3 and cue(tab) == "Four beeps, and you're in."
  expect tab.is_disabled(again(2)) and tab.texts(css("#tempo")) == ["100 BPM"]
}

test "a shorter round neither undoes nor takes credit for a soak that another tab earns meanwhile" {
  set_time_limit(120s)
  three_bars = Plan { ..first_plan, soak_bars: 3 }
  (tab, other) = (open_tab("/"), open_tab("/"))
  other.set_frame_rate(4)
  play(tab, exact)
  other.click("Start the wash")
  tab.click(again(1))
  play_out(three_bars, exact.taps(three_bars), () => {
    other.press("space")
    tab.press("space")
  })

  expect verdict(other) == ["A steady spin!", "The soak grows to 4 bars."]
  expect verdict(tab) == ["A steady spin!", "The soak is now 4 bars."]
  expect tab.texts(css("#history tbody td:nth-child(4)")) == ["3 bars", "2 bars", "2 bars"]
}
