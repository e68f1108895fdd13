// Whole rounds on the page, in which two habits meet or a limit is close.
import test_tabs { BrowserTab, css }
import ./helpers { FakeSpeaker, open_and_play, report_title, verdict }
import ./music/speaker { Speaker }
import ./rules/plan { Plan }
import ./rules/player { in_turn, own, since, soak_bar, soak_start }

with test_tabs, Speaker = FakeSpeaker {}

const cottons = Plan { pattern: :pulse, tempo: 100, soak_bars: 8 }
const heavy_duty = Plan { ..cottons, pattern: :telecoteco }

// The report's words for the drift, the lilt and the wobble.
fn words(tab: BrowserTab) -> List<Text> { tab.texts(css(".word")) }

fn details(tab: BrowserTab) -> List<Text> { tab.texts(css(".detail")) }

fn checks(tab: BrowserTab) -> List<Text> { tab.texts(css(".checks li")) }

// The round had that much wobble, and nothing was missed or stray.
fn expect_clean_wobble(tab: BrowserTab, ms: Int) {
  expect checks(tab)[1].starts_with("Wobbled by {ms} ms ")
  expect checks(tab)[2].starts_with("0 missed or stray ")
}

// One tap's error, for a player who is so many milliseconds later from a bar of the soak on.
fn late_from(bar: Int, ms: Int, slot: Int) -> Int {
  if slot >= soak_bar(bar) { ms } else { 0 }
}

test "a slip under a lilt" {
  set_time_limit(120s)
  tab = open_and_play(
    heavy_duty,
    slot => late_from(5, 300, slot) + (if slot % 4 == 1 { 30 } else { 0 }),
  )
  expect report_title(tab) == "Not steady yet" and words(tab)[..2] == ["Dragging", "Laid back"]
  expect details(tab)[..2] == [
    "You played at 97.7 BPM against the band's 100, and were 300 ms late when it came back.",
    "Compared with the beat, you kept playing the “e” about 30 ms late.",
  ]
  expect_clean_wobble(tab, 0)
}

test "a slip against a rush" {
  set_time_limit(120s)
  tab = open_and_play(heavy_duty, slot => late_from(3, 300, slot) - 3 * since(soak_start, slot))
  expect report_title(tab) == "Not steady yet" and words(tab)[..2] == ["Rushing", "Straight"]
  expect checks(tab)[0] == "Drifted up to 204 ms over the limit of 150 ms"
  expect details(tab)[0].ends_with("were 84 ms early when it came back.")
  expect_clean_wobble(tab, 0)
}

test "the last tap's limit follows the speed" {
  set_time_limit(120s)
  (early, title, failed) = each(
    (117, "Not steady yet", "Drifted up to 117 ms over the limit of 115 ms"),
    (110, "A steady spin!", ""),
  )
  tab = open_and_play(Plan { ..cottons, tempo: 130 }, slot => if slot == soak_bar(8) + 12 {
    -early
  } else {
    0
  })

  expect report_title(tab) == title and tab.texts(css(".checks .failed")).join("") == failed
  expect checks(tab)[2].starts_with("0 missed or stray ")
}

test "a small jump is drift, and is allowed" {
  set_time_limit(120s)
  tab = open_and_play(Plan { ..cottons, soak_bars: 4 }, slot => late_from(3, 120, slot))
  expect verdict(tab) == ["A steady spin!", "The soak grows to 6 bars."]
    and words(tab)[0] == "Dragging"
  expect details(tab)[0]
    == "You played at 98.1 BPM against the band's 100, and were 120 ms late when it came back."
  expect_clean_wobble(tab, 0)
}

test "a swing that starts and then grows" {
  set_time_limit(120s)
  plan = Plan { pattern: :eighths, tempo: 100, soak_bars: 4 }
  tab = open_and_play(plan, slot => if slot % 4 == 2 {
    late_from(1, 60, slot) + late_from(3, 40, slot)
  } else {
    0
  })

  expect report_title(tab) == "A steady spin!" and words(tab)[..2] == ["Holding tempo", "63% swing"]
  expect details(tab)[0].ends_with("were dead on when it came back.")
  expect details(tab)[1] == "Compared with the beat, you kept playing the “&” about 80 ms late."
  expect_clean_wobble(tab, 14)
}

test "a lean that starts halfway, in a program of one's own" {
  set_time_limit(120s)
  plan = Plan { pattern: own("x.xxx.xxx.xxx.xx"), tempo: 100, soak_bars: 4 }
  tab = open_and_play(plan, slot => if slot % 4 == 3 { late_from(3, 40, slot) } else { 0 })
  expect report_title(tab) == "A steady spin!"
  expect details(tab)[0].ends_with("were dead on when it came back.")
  expect details(tab)[1] == "Compared with the beat, you kept playing the “a” about 20 ms late."
  expect_clean_wobble(tab, 12)
}

test "a jump is still drift in a round that's too uneven for a slip" {
  set_time_limit(120s)
  errors = [-60, 70, 0, -50, -40, 40, 40]
  tab = open_and_play(cottons, slot => in_turn(cottons, errors, slot) + late_from(5, 200, slot))
  expect report_title(tab) == "Not steady yet" and words(tab)[..2] == ["Dragging", "Straight"]
  expect details(tab)[0].ends_with("were 206 ms late when it came back.")
  expect_clean_wobble(tab, 63)
}
