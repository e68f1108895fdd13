import test_tabs { BrowserTab, css, open_tab }
import ./helpers { FakeSpeaker, first_plan, play, play_with }
import ./music/speaker { Speaker }
import ./rules/pattern { Pattern }
import ./rules/plan { Plan }
import ./rules/player { Player }

with test_tabs, Speaker = FakeSpeaker {}

// Plays a program's shortest soak.
fn play_part(tab: BrowserTab, pattern: Pattern, player: Player) {
  tab.click("{pattern.title()}: {pattern.hint()}")
  play(tab, player, plan: Plan { ..first_plan, pattern })
}

// The report's heading, and the chosen program's soak.
fn verdict(tab: BrowserTab) -> List<Text> {
  tab.texts(css("#results h2")) + tab.texts(css("#soak"))
}

fn rounds_logged(tab: BrowserTab) -> Int { tab.count(css("#history tbody tr")) }

test "offbeats that are played on the beat don't count" {
  tab = open_tab("/")
  play_part(tab, :offbeats, Player { delay: 330 })
  expect verdict(tab) == ["Off the socks?", "2 bars"] and rounds_logged(tab) == 0
  expect tab.texts(css("#consequence")) == ["This round doesn't count. The soak stays at 2 bars."]
  expect tab.texts(css("#mismatch")) == [
    "Its delay was 330 ms, too far from the 50 ms that stands in until Cottons measures yours. "
      + "Check that you're tapping the part on the socks, or play Cottons to measure your delay.",
  ]
  expect tab.texts(css(".word")) == ["Holding tempo", "Straight", "Smooth"]
}

test "a delay may be a sixteenth from the saved one, and no more" {
  tab = open_tab("/")
  play_part(tab, :offbeats, Player { delay: 201 })
  expect verdict(tab) == ["Off the socks?", "2 bars"] and rounds_logged(tab) == 0
  play_part(tab, :offbeats, Player { delay: 200 })
  expect verdict(tab) == ["A steady spin!", "3 bars"] and rounds_logged(tab) == 1
  expect tab.count(css("#mismatch")) == 0
}

test "a wireless player's delay outlasts a reload, and serves the other programs" {
  set_time_limit(120s)
  tab = open_tab("/")
  play_part(tab, :pulse, Player { delay: 250 })
  tab.reload()
  expect tab.texts(css("#saved-delay, #delay-advice"))
    == ["250 ms", "Saved from Cottons. Play Cottons again after changing speakers or headphones."]

  play_part(tab, :eighths, Player { delay: 250, swing: 100 })
  expect tab.texts(css(".word")) == ["Holding tempo", "67% swing", "Smooth"]
  expect tab.has_text(css("#delay"), "arrived 250 ms late.")
  expect tab.texts(css(".checks li"))[0] == "Drifted up to 0 ms within the limit of 150 ms"

  play_part(tab, :offbeats, Player { delay: 250 })
  expect verdict(tab) == ["A steady spin!", "3 bars"]
}

test "after a change of headphones, only Cottons counts until it has measured them" {
  set_time_limit(120s)
  tab = open_tab("/")
  play_part(tab, :pulse, Player { delay: 250, slope: -8 })
  play_part(tab, :offbeats, Player { delay: 40 })
  expect verdict(tab) == ["Off the socks?", "2 bars"] and rounds_logged(tab) == 1
  expect tab.has_text(
    css("#mismatch"),
    "Its delay was 40 ms, too far from the 250 ms that was saved.",
  )

  play_part(tab, :pulse, Player { delay: 40 })
  expect verdict(tab) == ["A steady spin!", "3 bars"] and rounds_logged(tab) == 2
  expect tab.texts(css("#saved-delay")) == ["40 ms"]
  play_part(tab, :offbeats, Player { delay: 40 })
  expect verdict(tab) == ["A steady spin!", "3 bars"] and rounds_logged(tab) == 3
}

test "50 ms stands in until Cottons has been played on the pulse" {
  set_time_limit(120s)
  tab = open_tab("/")
  play(tab, Player { delay: 30 }, plan: Plan { ..first_plan, pattern: :eighths })
  play_part(tab, :offbeats, Player { delay: 120 })
  expect tab.texts(css("#saved-delay")) == ["50 ms"]
  expect tab.has_text(css("#delay-advice"), "That stands in until you play Cottons.")
}

test "Cottons' delay serves for the visit even if the browser can't save it" {
  tab = open_tab("/")
  tab.set_storage_full(true)
  play_part(tab, :pulse, Player { delay: 250 })
  expect tab.texts(css("#saved-delay")) == ["250 ms"]
}

test "a round is judged by the delay that was saved as it began, whatever another tab saves" {
  (late, heading, soak) = each((250, "A steady spin!", "3 bars"), (40, "Off the socks?", "2 bars"))
  plan = Plan { ..first_plan, pattern: :offbeats }
  tab = open_tab("/")
  tab.store(:local, "device", `{"delay":250}`)
  tab.click("Delicates: Only the offbeats")
  play_with(tab, plan, Player { delay: late }.taps(plan), () => {
    tab.press("space")
    tab.store(:local, "device", `{"delay":40}`)
  })

  tab.click("Hear the band in your head")
  expect verdict(tab) == [heading, soak] and tab.texts(css("#saved-delay")) == ["40 ms"]
  expect tab.has_text(css("#results"), "the 250 ms that was saved") == (late == 40)
}

test "a round that doesn't count takes no credit for another tab's" {
  tab = open_tab("/")
  play_part(tab, :offbeats, Player { delay: 330 })
  tab.store(:local, "ladder", `{"rungs":[["offbeats",1]]}`)
  expect tab.texts(css("#consequence")) == ["This round doesn't count. The soak is now 3 bars."]
}
