import test_tabs { css, open_tab, wait }
import ../helpers {
  FakeSpeaker, first_plan, log_rows, open_and_play, open_at, play, play_taps, shown_soak, verdict,
}
import ../music/speaker { Speaker }
import ../rules/plan { Plan, SoakBars }
import ../rules/player { Player, Playing, in_turn, since, soak_bar }

with test_tabs, Speaker = FakeSpeaker {}

const quick_wash = Plan { pattern: :eighths, tempo: 100, soak_bars: 4 }

test "perfect playing on a slow device is steady, and the next silence is longer" {
  tab = open_tab("/")
  play(tab, Player { delay: 240 })
  expect verdict(tab) == ["A steady spin!", "The soak grows to 3 bars."]
  expect tab.texts(css(".word")) == ["Holding tempo", "Straight", "Smooth"]
  expect tab.has_text(css("#delay"), "arrived 240 ms late.")
    and tab.has_text(css("#delay"), "wireless")

  tab.click("Next round")
  expect tab.count(css("#results")) == 0
  expect Speaker.play.calls[1].args.notes.first_where(note => note.time >= 12_000)?.time == 19_200
}

test "rushing is reported as drift alone, and doesn't lengthen the silence" {
  tab = open_tab("/")
  play(tab, Player { delay: 70, slope: -6, missed_slots: [88] })
  expect verdict(tab) == ["Not steady yet", "The soak stays at 2 bars."]
  expect tab.texts(css(".word")) == ["Rushing", "Straight", "Smooth"]
  expect tab.texts(css(".detail"))[0]
    == "You played at 104.2 BPM against the band's 100, and were 192 ms early when it came back."
  expect tab.texts(css(".checks li")) == [
    "Drifted up to 192 ms over the limit of 150 ms",
    "Wobbled by 0 ms within the limit of 30 ms",
    "1 missed or stray within the limit of 1",
  ]
  expect not tab.has_text(css("#delay"), "wireless")
}

test "swing is a share of the player's own beat, and is steady" {
  tab = open_tab("/")
  tab.click("Quick wash: Eighths, even or swung")
  play(tab, Player { delay: 30, slope: 4, swing: 100 }, plan: Plan {
    ..first_plan,
    pattern: :eighths,
  })

  expect tab.is_visible("A steady spin!")

  // The beat is 616 ms, and its first eighth is 408.
  expect tab.texts(css(".word")) == ["Dragging", "66% swing", "Smooth"]
  expect tab.texts(css(".detail"))[1]
    == "Compared with the beat, you kept playing the “&” about 100 ms late."
}

test "on a first visit, a long delay doesn't turn a swing in the soak into drift" {
  tab = open_at(quick_wash)
  play(tab, Player { delay: each(60, 250), extra_swing: 100 }, plan: quick_wash)
  expect tab.texts(css(".checks li")) == [
    "Drifted up to 0 ms within the limit of 150 ms",
    "Wobbled by 0 ms within the limit of 30 ms",
    "0 missed or stray within the limit of 4",
  ]
}

test "a lilt in a two-beat figure is named by its beats" {
  tab = open_tab("/")
  tab.click("Mixed colors: Three, three, two")
  play(tab, Player { swing: -35 }, plan: Plan { ..first_plan, pattern: :tresillo })
  expect tab.texts(css(".word"))[1] == "Pushed"
  expect tab.texts(css(".detail"))[1]
    == "Compared with beats 1 and 3, you kept playing the “&” of 2 and 4 about 35 ms early."
}

test "uneven playing is reported as wobble alone" {
  tab = open_tab("/")

  // These have no tilt and no lean. The drift curve leaves squares that add up to 12,064, and 5.3
  // of the eight taps' worth of freedom, so the wobble is the root of 12,064 / 5.3.
  play(tab, Player { wobble: [40, -40, -40, 40, -40, 40, 40, -40] })
  expect tab.texts(css(".word")) == ["Holding tempo", "Straight", "Unbalanced load"]
  expect tab.texts(css(".checks .failed")) == ["Wobbled by 48 ms over the limit of 30 ms"]
  expect tab.has_text(css(".detail"), "about 48 ms either way")
  expect shown_soak(tab) == "2 bars"
}

test "a round with too few taps says which part to tap in" {
  (last_tap, advice) = each((0, "while the band plays"), (11_900, "When the band stops"))
  tab = open_tab("/")
  play_taps(tab, first_plan, Player {}.taps(first_plan).filter(time => time < last_tap))
  expect tab.is_visible("Too few taps to measure") and tab.has_text(css("#consequence"), advice)
  expect shown_soak(tab) == "2 bars"
}

test "on a phone, the report comes into view from its top, and the next round goes back to the stage" {
  set_time_limit(120s)
  tab = open_tab("/")
  tab.resize(360, 640)
  play(tab, Player {})
  expect 0.0 <= tab.bounding_box(css("#results")).y < 100.0
  expect not tab.overflows_horizontally(css("html"))

  tab.click("Next round")
  wait(1s)
  expect 0.0 <= tab.bounding_box("Tap pad").y < 300.0
}

test "rushing ahead and then dragging back isn't steady, however well it lands" {
  plan = Plan { ..first_plan, soak_bars: 16 }
  tab = open_at(plan)
  taps = Playing(plan, slot => -3 * max(0, 128 - (slot - soak_bar(9)).abs()), delay: 0).times()
  play_taps(tab, plan, taps)
  expect tab.texts(css(".word")) == ["Wandering", "Straight", "Smooth"]
  expect verdict(tab) == ["Not steady yet", "The soak stays at 16 bars, the longest there is."]
}

// The report's Next round button comes up just where the middle of the pad was.
test "on a phone, tapping on after the end doesn't throw the report away" {
  set_time_limit(120s)
  tab = open_tab("/")
  tab.resize(390, 800)
  tab.set_frame_rate(4)
  tab.click("Start the wash")
  tab.hover("Tap pad")
  pad = tab.bounding_box("Tap pad")
  wait(1800ms)
  for _ in 0..first_plan.strokes(:wash, :done).size + 6 {
    wait(600ms)
    tab.pointer_down()
    tab.pointer_up()
  }

  wait(2s)
  expect Speaker.play.calls.size == 1 and tab.is_visible("A steady spin!")

  // Otherwise this test would show nothing.
  button = tab.bounding_box("Next round")
  expect button.y < pad.y + pad.height / 2.0 < button.y + button.height
}

test "eighths come with a warning until Cottons has measured the delay" {
  set_time_limit(120s)
  (eighths, warning) = (Plan { ..first_plan, pattern: :eighths }, "your swing reads backward")
  tab = open_tab("/")
  (is_measured, has_reloaded) = each((false, false), (true, false), (true, true))
  if is_measured {
    play(tab, Player { delay: 250 })
    expect not tab.has_text(css("#delay"), warning)
  }

  tab.click("Quick wash: Eighths, even or swung")
  if has_reloaded { tab.reload() }
  play(tab, Player { delay: 250, swing: 100 }, plan: eighths)
  expect tab.texts(css(".word"))[1] == (if is_measured { "67% swing" } else { "Pushed" })
  expect tab.has_text(css("#delay"), warning) != is_measured
}

test "an unsteady round doesn't take the credit for another tab's steady one" {
  (first, second) = (open_tab("/"), open_tab("/"))
  play(first, Player { slope: -8 })
  play(second, Player {})
  expect verdict(first) == ["Not steady yet", "The soak is now 3 bars."]
}

test "a beat that's late in every bar is lilt, and is the only one named" {
  set_time_limit(120s)
  (soak_bars, beat) = each((SoakBars(4), 4), (SoakBars(16), 4), (SoakBars(4), 1))
  tab = open_and_play(Plan { ..first_plan, soak_bars }, slot => if slot % 16 == 4 * (beat - 1) {
    100
  } else {
    0
  })

  expect tab.texts(css("#results h2, .word"))
    == ["A steady spin!", "Holding tempo", "Laid back", "Smooth"]
  expect tab.texts(css(".detail"))[1]
    == "Compared with the rest of the bar, you kept playing beat {beat} about 100 ms late."
  expect tab.texts(css(".checks li"))[..2] == [
    "Drifted up to 0 ms within the limit of 150 ms",
    "Wobbled by 0 ms within the limit of 30 ms",
  ]
  expect tab.texts(css("#saved-delay")) == ["50 ms"]
}

test "in a soak of two bars, that lean is still wobble" {
  tab = open_and_play(first_plan, slot => if slot % 16 == 12 { 100 } else { 0 })
  expect tab.texts(css(".word"))[1] == "Straight"
  expect tab.texts(css(".checks .failed")) == ["Wobbled by 48 ms over the limit of 30 ms"]
}

test "a lone stroke in the eighths isn't a swing, and doesn't hide one" {
  set_time_limit(120s)
  tab = open_at(quick_wash)
  (swing, word, detail) = each(
    (0, "Laid back", "the rest of the bar, you kept playing the “&” of 4 about 40 ms late"),
    (
      60,
      "60% swing",
      "the beat, you kept playing the “&” of 1, 2 and 3 about 60 ms late, and the “&” of 4 about 100 ms late",
    ),
  )
  play(tab, Player { swing, leaning_slot: 14, lean: 40 }, plan: quick_wash)
  expect tab.texts(css(".word"))[1] == word
    and tab.texts(css(".detail"))[1] == "Compared with {detail}."
}

test "someone who gives up is told so, and not where they'd have landed" {
  set_time_limit(120s)
  plan = Plan { ..first_plan, soak_bars: 16 }
  tab = open_at(plan)
  taps = Player { delay: 50, slope: -6 }.taps(plan)[..24]
  play_taps(tab, plan, taps)

  expect tab.texts(css("#results h2, .word")) == ["Not steady yet", "Rushing", "Straight", "Smooth"]
  expect tab.texts(css(".detail"))[0]
    == "You played at 104.2 BPM against the band's 100, and stopped early, 168 ms ahead."
  expect tab.texts(css(".checks li"))[0] == "Drifted up to 168 ms over the limit of 150 ms"
  expect tab.count(css(".landing")) == 0 and tab.texts(css(".axis span"))[0] == "200 ms early"
  expect tab.attribute(css("#silence svg[role=img]"), "aria-label")
    == "Your taps through the silence, until you stopped early, 168 ms ahead"

  tab.reload()
  expect log_rows(tab) == ["1 Cottons 100 16 bars stopped early straight 0 ms Not steady Again"]
}

test "leaving out just the last bar isn't steady, though it's within every limit" {
  set_time_limit(120s)
  (slope, ending) = each((0, "still in time."), (1, "108 ms behind."))
  plan = Plan { ..first_plan, soak_bars: 8 }
  tab = open_at(plan)
  play(tab, Player { slope, missed_slots: [192, 196, 200, 204] }, plan: plan)
  expect verdict(tab) == ["Not steady yet", "The soak stays at 8 bars."]
  expect tab.texts(css(".checks .failed")) == ["Stopped early with no tap in the last bar"]
  expect tab.texts(css(".detail"))[0].ends_with("and stopped early, {ending}")
}

test "a late 2 and 4 in Quick wash is lilt, and isn't swing" {
  set_time_limit(120s)
  tab = open_and_play(quick_wash, slot => if slot % 8 == 4 { 80 } else { 0 })
  expect tab.texts(css("#results h2, .word"))
    == ["A steady spin!", "Holding tempo", "Laid back", "Smooth"]
  expect tab.texts(css(".detail"))[1]
    == "Compared with beats 1 and 3, you kept playing beats 2 and 4 about 80 ms late."
  expect tab.texts(css(".checks li"))[..2] == [
    "Drifted up to 0 ms within the limit of 150 ms",
    "Wobbled by 0 ms within the limit of 30 ms",
  ]
  expect tab.has_text(css("#delay"), "arrived 50 ms late.")
}

test "a rush at the end is over the limit, though a fumble has smoothed it out of the curve" {
  set_time_limit(120s)
  errors = [(soak_bar(2), 100), (soak_bar(8) + 8, -96), (soak_bar(8) + 12, -192)]
  tab = open_and_play(
    Plan { ..first_plan, soak_bars: 8 },
    slot => errors.first_where(it => it.0 == slot)?.1 else 0,
  )
  expect verdict(tab) == ["Not steady yet", "The soak stays at 8 bars."]
  expect tab.texts(css(".checks .failed")) == ["Drifted up to 192 ms over the limit of 150 ms"]
}

test "slowing down is dragging, and isn't laid back" {
  set_time_limit(120s)
  tab = open_and_play(
    Plan { pattern: :telecoteco, tempo: 100, soak_bars: 4 },
    slot => 15 * since(soak_bar(4), slot),
  )
  expect tab.texts(css(".word")) == ["Dragging", "Straight", "Smooth"]
  expect tab.texts(css("#history tbody td:nth-child(6)")) == ["straight"]
}

test "dropping a swing halfway isn't rushing, though it's uneven" {
  set_time_limit(120s)
  tab = open_and_play(quick_wash, slot => if slot % 4 == 2 and slot < soak_bar(3) {
    100
  } else {
    0
  })

  expect tab.texts(css(".word")) == ["Holding tempo", "58% swing", "Unbalanced load"]
  expect tab.texts(css(".detail"))[0]
    == "You played at 100.0 BPM against the band's 100, and were dead on when it came back."
}

test "slipping an eighth from the band isn't dead on, and earns no soak" {
  set_time_limit(120s)
  tab = open_and_play(
    Plan { pattern: :telecoteco, tempo: 100, soak_bars: 8 },
    slot => if slot >= soak_bar(7) { 300 } else { 0 },
  )

  expect verdict(tab) == ["Not steady yet", "The soak stays at 8 bars."]
  expect tab.texts(css(".checks li")) == [
    "Drifted up to 300 ms over the limit of 150 ms",
    "Wobbled by 0 ms within the limit of 30 ms",
    "0 missed or stray within the limit of 8",
  ]
  expect tab.texts(css("#history tbody td:nth-child(5)")) == ["300 ms late"]
}

test "someone who's uneven but never leaves the band is told to work on their wobble" {
  set_time_limit(120s)
  plan = Plan { pattern: :telecoteco, tempo: 100, soak_bars: 8 }
  errors = [-60, 70, 0, -50, -40, 40, 40]
  tab = open_and_play(plan, slot => in_turn(plan, errors, slot))
  expect tab.texts(css("#results h2, .word"))
    == ["Not steady yet", "Holding tempo", "Straight", "Unbalanced load"]
  expect tab.texts(css(".checks li")) == [
    "Drifted up to 11 ms within the limit of 150 ms",
    "Wobbled by 50 ms over the limit of 30 ms",
    "0 missed or stray within the limit of 9",
  ]
}
