import test_tabs { css, open_tab }
import ./helpers {
  FakeSpeaker, choose_program, first_plan, log_rows, play, play_with, report_title, shown_soak,
  store_delay, store_soaks,
}
import ./music/speaker { Speaker }
import ./rules/plan { Plan }
import ./rules/player { Player }

with test_tabs, Speaker = FakeSpeaker {}

const quick_wash = Plan { ..first_plan, pattern: :eighths }
const delicates = Plan { ..first_plan, pattern: :offbeats }

test "offbeats that are played on the beat don't count" {
  tab = open_tab("/")
  choose_program(tab, :offbeats)
  play(tab, Player { delay: 330 }, plan: delicates)
  expect report_title(tab) == "Off the socks?" and shown_soak(tab) == "2 bars"
  expect log_rows(tab).size == 0
  expect tab.texts(css("#consequence")) == ["This round doesn't count. The soak stays at 2 bars."]
  expect tab.texts(css("#mismatch")) == [
    "Its delay was 330 ms, too far from the 50 ms that stands in until Cottons measures yours. "
      + "Check that you're tapping the part on the socks, or play Cottons to measure your delay.",
  ]
  expect tab.texts(css(".word")) == ["Holding tempo", "Straight", "Smooth"]
}

test "a delay may be a sixteenth from the saved one, and no more" {
  tab = open_tab("/")
  choose_program(tab, :offbeats)
  play(tab, Player { delay: 201 }, plan: delicates)
  expect report_title(tab) == "Off the socks?" and shown_soak(tab) == "2 bars"
  expect log_rows(tab).size == 0
  play(tab, Player { delay: 200 }, plan: delicates)
  expect report_title(tab) == "A steady spin!" and shown_soak(tab) == "3 bars"
  expect log_rows(tab).size == 1
  expect tab.count(css("#mismatch")) == 0
}

test "a wireless player's delay outlasts a reload, and serves the other programs" {
  set_time_limit(120s)
  tab = open_tab("/")
  play(tab, Player { delay: 250 })
  tab.reload()
  expect tab.texts(css("#saved-delay, #delay-advice"))
    == ["250 ms", "Saved from Cottons. Play Cottons again after changing speakers or headphones."]

  choose_program(tab, :eighths)
  play(tab, Player { delay: 250, swing: 100 }, plan: quick_wash)
  expect tab.texts(css(".word")) == ["Holding tempo", "67% swing", "Smooth"]
  expect tab.has_text(css("#delay"), "arrived 250 ms late.")
  expect tab.texts(css(".checks li"))[0] == "Drifted up to 0 ms within the limit of 150 ms"

  choose_program(tab, :offbeats)
  play(tab, Player { delay: 250 }, plan: delicates)
  expect report_title(tab) == "A steady spin!" and shown_soak(tab) == "3 bars"
}

test "after a change of headphones, only Cottons counts until it has measured them" {
  set_time_limit(120s)
  tab = open_tab("/")
  play(tab, Player { delay: 250, slope: -8 })
  choose_program(tab, :offbeats)
  play(tab, Player { delay: 40 }, plan: delicates)
  expect report_title(tab) == "Off the socks?" and shown_soak(tab) == "2 bars"
  expect log_rows(tab).size == 1
  expect tab.has_text(
    css("#mismatch"),
    "Its delay was 40 ms, too far from the 250 ms that was saved.",
  )

  choose_program(tab, :pulse)
  play(tab, Player { delay: 40 })
  expect report_title(tab) == "A steady spin!" and shown_soak(tab) == "3 bars"
  expect log_rows(tab).size == 2
  expect tab.texts(css("#saved-delay")) == ["40 ms"]
  choose_program(tab, :offbeats)
  play(tab, Player { delay: 40 }, plan: delicates)
  expect report_title(tab) == "A steady spin!" and shown_soak(tab) == "3 bars"
  expect log_rows(tab).size == 3
}

test "50 ms stands in until Cottons has been played on the pulse" {
  set_time_limit(120s)
  tab = open_tab("/")
  play(tab, Player { delay: 30 }, plan: quick_wash)
  choose_program(tab, :offbeats)
  play(tab, Player { delay: 120 }, plan: delicates)
  expect tab.texts(css("#saved-delay")) == ["50 ms"]
  expect tab.has_text(css("#delay-advice"), "That stands in until you play Cottons.")
}

test "Cottons' delay serves for the visit even if the browser can't save it" {
  tab = open_tab("/")
  tab.set_storage_full(true)
  play(tab, Player { delay: 250 })
  expect tab.texts(css("#saved-delay")) == ["250 ms"]
}

test "a round is judged by the delay that was saved as it began, whatever another tab saves" {
  (late, title, soak) = each((250, "A steady spin!", "3 bars"), (40, "Off the socks?", "2 bars"))
  tab = open_tab("/")
  store_delay(tab, 250)
  tab.click("Delicates: Only the offbeats")
  play_with(tab, delicates, Player { delay: late }.taps(delicates), () => {
    tab.press("space")
    store_delay(tab, 40)
  })

  tab.click("Hear the band in your head")
  expect report_title(tab) == title
    and shown_soak(tab) == soak
    and tab.texts(css("#saved-delay")) == ["40 ms"]
  expect tab.has_text(css("#results"), "the 250 ms that was saved") == (late == 40)
}

test "a round that doesn't count takes no credit for another tab's" {
  tab = open_tab("/")
  choose_program(tab, :offbeats)
  play(tab, Player { delay: 330 }, plan: delicates)
  store_soaks(tab, [(:offbeats, 3)])
  expect tab.texts(css("#consequence")) == ["This round doesn't count. The soak is now 3 bars."]
}
