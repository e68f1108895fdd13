import test_tabs { BrowserTab, css, open_tab }
import ../helpers { FakeSpeaker, first_plan, play }
import ../music/speaker { Speaker }
import ../rules/plan { Plan }
import ../rules/player { Player }

with test_tabs, Speaker = FakeSpeaker {}

fn percent(tab: BrowserTab, selector: Str, name: Str) -> F64? {
  text = try tab.attribute(css(selector), name)
  (try text.strip_suffix("%")).to_float()
}

// The first line in a habit's chart is its zero.
fn stem(tab: BrowserTab, habit: Str, tap: Int) -> F64? {
  percent(tab, ".{habit} .habit line:nth-of-type({tap + 2})", "y2")
}

test "the chart shows each tap, each miss and the landing where they fell" {
  tab = open_tab("/")
  play(tab, Player { delay: 70, slope: -6, missed_slots: [88], strays: [15_200] })
  expect tab.texts(css(".axis span")) == ["200 ms early", "the band", "200 ms late"]
  expect tab.texts(css("figcaption span"))[..3]
    == ["7 of 8 strokes tapped", "1 missed", "1 stray, not drawn"]

  // The silence runs from 3% to 97%, and 200 ms is 42%. The fourth tap is halfway, and 96 ms early.
  expect tab.count(css(".tap")) == 7
  expect percent(tab, "#silence circle:nth-of-type(5)", "cx") == 50.0
  expect percent(tab, "#silence circle:nth-of-type(5)", "cy") == 29.84
  expect percent(tab, ".missed", "x") == 26.5
  expect percent(tab, ".landing", "cx") == 97.0 and percent(tab, ".landing", "cy") == 9.68
  expect percent(tab, ".zone", "y") == 18.5 and percent(tab, ".zone", "height") == 63.0
}

test "each habit's chart shows that habit alone, and the pulse leaves out the lilt" {
  tab = open_tab("/")
  tab.click("Quick wash: Eighths, even or swung")
  play(tab, Player { slope: 5, swing: 50 }, plan: Plan { ..first_plan, pattern: :eighths })
  expect tab.texts(css(".range")) == ["Scale: ±150 ms", "Scale: ±50 ms", "Scale: ±50 ms"]

  // The sixth tap is an offbeat, ten slots in, so it has 50 ms of drift and 50 of lilt.
  expect stem(tab, "drift", 5) == 64.0 and stem(tab, "wobble", 5) == 50.0
  expect stem(tab, "lilt", 4) == 50.0 and stem(tab, "lilt", 5) == 92.0
  expect percent(tab, "#silence circle:nth-of-type(7)", "cy") == 71.0
  expect (tab.attribute(css("polyline.pulse"), "points") else "").contains(" 32.38,60.5 ")
}
