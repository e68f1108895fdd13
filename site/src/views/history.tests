import test_tabs { css, open_tab, role }
import ../helpers { FakeSpeaker, first_plan, log_rows, play, store_soaks }
import ../music/speaker { Speaker }
import ../rules/plan { Plan }
import ../rules/player { Player }

with test_tabs, Speaker = FakeSpeaker {}

test "the log lists each round, newest first, and outlasts a reload" {
  tab = open_tab("/")
  expect not tab.is_visible("Laundry log")
  play(tab, Player { slope: -6, wobble: [10, -10, -10, 10, -10, 10, 10, -10] })
  tab.click("Quick wash: Eighths, even or swung")
  tab.type("Spin speed", "120")
  play(tab, Player { slope: 2, swing: 40 }, plan: Plan {
    ..first_plan,
    pattern: :eighths,
    tempo: 120,
  })

  tab.reload()

  expect tab.is_visible("Laundry log")
  expect log_rows(tab) == [
    "2 Quick wash 120 2 bars 64 ms late 40 ms late 0 ms Steady Again",
    "1 Cottons 100 2 bars 192 ms early straight 12 ms Not steady Again",
  ]
}

test "a log from before rounds could stop early still opens, and sorts with one that did" {
  tab = open_tab("/")
  entry = `"pattern":"pulse","tempo":100,"soak_bars":4,"lilt":0,"wobble":9,"was_steady":false`
  tab.store(:local, "log", "[\{\"number\":1,\"landing\":-300,{entry}\}]")
  store_soaks(tab, [(:pulse, 4)])
  play(tab, Player { missed_slots: [128, 132, 136, 140] }, plan: Plan {
    ..first_plan,
    soak_bars: 4,
  })

  landings = css("#history tbody td:nth-child(5)")
  expect tab.texts(landings) == ["stopped early", "300 ms early"]
  tab.click("Landed")
  expect tab.texts(landings) == ["300 ms early", "stopped early"]
}
