// Playing a round from the log again.
import test_tabs { BrowserTab, css, open_tab, wait }
import ./helpers { FakeSpeaker, cue, first_plan, play, play_out }
import ./music/speaker { Speaker }
import ./rules/plan { Plan }
import ./rules/player { Player }

with test_tabs, Speaker = FakeSpeaker {}

const exact = Player { delay: 50 }

fn again(number: Int) -> Text { "Again, round {number}" }

// Plays a round that has just begun.
fn finish(tab: BrowserTab, player: Player, plan: Plan) {
  play_out(plan, player.taps(plan), () => tab.press("space"))
}

fn rows(tab: BrowserTab) -> List<Text> { tab.texts(css("#history tbody tr")) }

fn verdict(tab: BrowserTab) -> List<Text> { tab.texts(css("#results h2, #consequence")) }

// The soak on the strip under the picture, and the one on the panel.
fn soaks(tab: BrowserTab) -> List<Text> { tab.texts(css(".cycle li:nth-child(3), #soak")) }

// Expects a round that has just begun to fall silent and come back at those times.
fn expect_silence(from: Int, to: Int) {
  notes = Speaker.play.calls[Speaker.play.calls.size - 1].args.notes
  expect notes.any(note => from - 600 <= note.time < from)
  expect notes.first_where(note => note.time > from)?.time == to
}

test "a shorter soak is played once and costs nothing, and the program's own still grows" {
  set_time_limit(120s)
  tab = open_tab("/")
  play(tab, Player { ..exact, slope: -3 })
  first_row = "1 Cottons 100 2 bars 96 ms early straight 0 ms Steady Again"
  expect rows(tab) == [first_row] and verdict(tab)[1] == "The soak grows to 3 bars."

  tab.click("Heavy duty: Samba's telecoteco")
  tab.type("Spin speed", "120")
  tab.click(again(1))
  expect tab.is_checked("Cottons: Straight pulse") and tab.texts(css("#tempo")) == ["100 BPM"]
  expect soaks(tab) == ["Soak 2 bars", "3 bars"]
  expect_silence(12_000, 16_800)
  finish(tab, exact, first_plan)
  expect rows(tab) == ["2 Cottons 100 2 bars dead on straight 0 ms Steady Again", first_row]
  expect verdict(tab) == ["A steady spin!", "The soak stays at 3 bars."]

  three_bars = Plan { ..first_plan, soak_bars: 3 }
  tab.click("Next round")
  expect soaks(tab) == ["Soak 3 bars", "3 bars"]
  finish(tab, Player { ..exact, slope: -6 }, three_bars)
  expect rows(tab)[0] == "3 Cottons 100 3 bars 288 ms early straight 0 ms Not steady Again"
  tab.click(again(3))
  finish(tab, exact, three_bars)
  expect rows(tab)[0] == "4 Cottons 100 3 bars dead on straight 0 ms Steady Again"
  expect verdict(tab) == ["A steady spin!", "The soak grows to 4 bars."]

  // From the keyboard, in a sorted log.
  tab.click("Landed")
  sorted = rows(tab)
  expect sorted[1] == first_row
  tab.press_in(again(1), each("space", "enter"))
  expect soaks(tab) == ["Soak 2 bars", "4 bars"] and Speaker.play.calls.size == 5
  taps = Speaker.strike.calls.size
  tab.press("space")
  expect Speaker.strike.calls.size == taps + 1 and Speaker.play.calls.size == 5
  expect tab.is_disabled(again(3))
  wait(13s)
  expect cue(tab) == "The band is soaking. Keep tapping!"
  tab.press("escape")
  wait(20s)
  expect rows(tab) == sorted and soaks(tab) == ["Soak 4 bars", "4 bars"]
  tab.reload()
  expect rows(tab).size == 4 and soaks(tab) == ["Soak 4 bars", "4 bars"]

  // By today's delay, and not the one that the row was played with.
  delicates = Plan { ..first_plan, pattern: :offbeats }
  wireless = Player { delay: 250 }
  tab.click("Delicates: Only the offbeats")
  play(tab, exact, plan: delicates)
  tab.click("Cottons: Straight pulse")
  play(tab, wireless, plan: Plan { ..first_plan, soak_bars: 4 })
  tab.click(again(5))
  finish(tab, exact, delicates)
  expect verdict(tab) == ["Off the socks?", "This round doesn't count. The soak stays at 3 bars."]
  expect rows(tab).size == 6
  tab.click(again(5))
  finish(tab, wireless, delicates)
  expect rows(tab)[0] == "7 Delicates 100 2 bars dead on straight 0 ms Steady Again"
  expect verdict(tab) == ["A steady spin!", "The soak stays at 3 bars."]
  expect soaks(tab) == ["Soak 3 bars", "3 bars"]
}

// Cottons at 100 BPM and 2 bars, as the page saved it before it had these buttons.
fn old_entry(number: Int) -> Text {
  `{"pattern":"pulse","tempo":100,"soak_bars":2,"landing":-30,"lilt":0,"wobble":9,"was_steady":true,`
    + "\"number\":{number}\}"
}

test "the oldest row of a full log is still there after it's played again" {
  set_time_limit(120s)
  tab = open_tab("/")
  tab.set_frame_rate(4)
  tab.store(:local, "log", "[{List.filled_by(100, i => old_entry(100 - i)).join(",")}]")
  tab.click("Round")
  pressed = rows(tab)[0]
  tab.click(again(1))
  finish(tab, exact, first_plan)
  numbers = css("#history tbody td:first-child")
  expect rows(tab)[0] == pressed and tab.texts(numbers)[..3] == ["1", "3", "4"]

  // It's only spared from its own round.
  play(tab, exact, plan: Plan { ..first_plan, soak_bars: 3 })
  expect tab.texts(numbers)[..3] == ["3", "4", "5"]
}
