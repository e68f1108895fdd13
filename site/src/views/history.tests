import test_tabs { css, open_tab, role }
import ../helpers { FakeSpeaker, first_plan, play }
import ../music/speaker { Speaker }
import ../rules/plan { Plan }
import ../rules/player { Player }

with test_tabs, Speaker = FakeSpeaker {}

test "the log lists each round, newest first, and outlasts a reload" {
  tab = open_tab("/")
  expect not tab.is_visible("Laundry log")
  play(tab, Player { slope: -6, wobble: [10, -10, -10, 10, -10, 10, 10, -10] })
  tab.click("Quick wash: Eighths, even or swung")
  tab.type("Spin speed", "120")
  play(tab, Player { slope: 2, swing: 40 }, plan: Plan {
    ..first_plan,
    pattern: :eighths,
    tempo: 120,
  })

  tab.reload()

  expect tab.is_visible("Laundry log")
  expect tab.texts(css("#history tbody tr")) == [
    "2 Quick wash 120 2 bars 64 ms late 40 ms late 0 ms Steady",
    "1 Cottons 100 2 bars 192 ms early straight 12 ms Not steady",
  ]
}
