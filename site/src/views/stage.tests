import json
import test_tabs { css, open_tab, wait }
import ../helpers {
  FakeSpeaker, choose_program, cue, first_plan, log_entry, play, play_with, shown_soak, store_log,
  store_soaks,
}
import ../music/speaker { Speaker }
import ../rules/plan { Plan }
import ../rules/player { Player }
import ../saved { Settings }

with test_tabs, Speaker = FakeSpeaker {}

test "a round can be played with a letter, Enter, the mouse or a finger" {
  set_time_limit(120s)
  way = each("j", "enter", "mouse", "finger")
  tab = open_tab("/")
  play_with(tab, first_plan, Player {}.taps(first_plan), () => match way {
    "mouse" => tab.click("Tap pad")
    "finger" => tab.tap("Tap pad")
    else => tab.press(way)
  })

  expect tab.is_visible("8 of 8 strokes tapped")
  expect tab.texts(css(".checks li"))[2] == "0 missed or stray within the limit of 1"
}

test "Space starts a round, a held key is one tap, and a shortcut is none" {
  tab = open_tab("/")
  tab.press("space")
  expect tab.is_focused("Tap pad")
  tab.key_down("space")
  tab.key_repeat("space")
  tab.key_up("space")
  tab.press("ctrl+c")
  expect Speaker.play.calls.size == 1 and Speaker.strike.calls.size == 1
}

test "keys still tap after the focus has left the pad" {
  tab = open_tab("/")
  tab.click("Start the wash")
  tab.click(css("h1"))
  tab.press("f")
  expect Speaker.strike.calls.size == 1
}

test "a double click starts one round, and leaves it playing" {
  tab = open_tab("/")
  tab.double_click("Start the wash")
  expect Speaker.play.calls.size == 1 and cue(tab) == "Four beeps, and you're in."
}

test "tapping on after the end leaves the report up" {
  tab = open_tab("/")
  play(tab, Player {})
  tab.press("space")
  tab.press("enter")
  expect tab.is_focused(css("#results")) and Speaker.play.calls.size == 1
}

test "a stopped round is silenced, isn't judged, and leaves no taps for the next" {
  tab = open_tab("/")
  tab.set_frame_rate(4)
  tab.click("Start the wash")
  wait(13_500ms)
  tab.press("space")
  hushes = Speaker.hush.calls.size
  if each(true, false) { tab.press("escape") } else { tab.click("Stop") }
  expect Speaker.hush.calls.size == hushes + 1

  wait(20s)
  expect tab.count(css("#results")) == 0
  play(tab, Player {})
  expect tab.texts(css("#results .checks li"))[2] == "0 missed or stray within the limit of 1"
}

test "leaving the page stops the round, and says so" {
  tab = open_tab("/")
  tab.click("Start the wash")
  wait(1s)
  tab.hide()
  wait(30s)
  tab.show()
  wait(1s)
  expect cue(tab) == "The round stopped when you left the page. It doesn't count."
  expect tab.count(css("#results")) == 0
}

test "a steady round doesn't count if it's stopped or hidden, even after the band is back" {
  tab = open_tab("/")
  tab.set_frame_rate(4)
  tab.click("Start the wash")
  wait(2400ms)
  for _ in first_plan.strokes(:wash, :spin) {
    tab.press("space")
    wait(600ms)
  }

  wait(1s)
  way = each("escape", "stop", "hide", "finish")
  if way == "escape" { tab.press("escape") }
  if way == "stop" { tab.click("Stop") }
  if way == "hide" { tab.hide() }
  wait(10s)
  if way == "hide" { tab.show() }
  wait(1s)

  expect shown_soak(tab) == if way == "finish" { "3 bars" } else { "2 bars" }
  expect tab.is_visible("Laundry log") == (way == "finish")
}

test "if the sound won't start, the page says so and can try again" {
  tab = open_tab("/")
  Speaker.play.answer_next(each(:unavailable, :timed_out))
  tab.click("Start the wash")
  wait(6s)
  expect cue(tab).starts_with("This browser wouldn't play any sound.")
  tab.click("Start the wash")
  expect cue(tab) == "Four beeps, and you're in."
}

test "taps are timed from when the sound is heard" {
  tab = open_tab("/")
  Speaker.play.answer_next(:playing(300.0))
  play(tab, Player { delay: 325 })
  expect tab.has_text(css("#delay"), "arrived 25 ms late.")
}

test "a long delay that the pulse has measured doesn't turn the eighths' swing round" {
  tab = open_tab("/")
  play(tab, Player { delay: 290 })
  tab.click("Quick wash: Eighths, even or swung")
  play(tab, Player { delay: 290, swing: 60 }, plan: Plan { ..first_plan, pattern: :eighths })
  expect tab.texts(css(".word")) == ["Holding tempo", "60% swing", "Smooth"]
}

test "offbeats that were played on the beat don't mislead the eighths about the delay" {
  tab = open_tab("/")
  tab.click("Delicates: Only the offbeats")
  play(tab, Player { delay: 330 }, plan: Plan { ..first_plan, pattern: :offbeats })
  tab.click("Quick wash: Eighths, even or swung")
  play(tab, Player { delay: 30, swing: 60 }, plan: Plan { ..first_plan, pattern: :eighths })
  expect tab.has_text(css("#delay"), "arrived 30 ms late.")
}

test "two tabs that pass the same silence at once climb one rung between them" {
  (first, second) = (open_tab("/"), open_tab("/"))
  second.set_frame_rate(4)
  second.click("Start the wash")
  play_with(first, first_plan, Player {}.taps(first_plan), () => {
    first.press("space")
    second.press("space")
  })

  for tab in [first, second] {
    expect tab.is_visible("A steady spin!") and shown_soak(tab) == "3 bars"
  }
}

test "whatever the part and the speed, the report waits for the player to stop tapping" {
  set_time_limit(120s)
  plan = Plan { ..first_plan, pattern: each(:pulse, :offbeats, :tresillo), tempo: each(70, 130) }
  tab = open_tab("/")
  tab.set_frame_rate(4)
  choose_program(tab, plan.pattern)
  tab.type("Spin speed", "{plan.tempo}")
  tab.click("Start the wash")
  var now = 0
  for slot in plan.pattern.slots(plan.first_slot(:wash), plan.first_slot(:done) + 32) {
    wait(Duration.from_ms(plan.time_of(slot) - now))
    now = plan.time_of(slot)
    expect tab.count(css("#results")) == 0
    tab.press("space")
  }

  expect cue(tab) == "All done. Stop tapping to see how it went."
  wait(2s)
  expect tab.is_visible("A steady spin!")
}

test "eighths that were tapped by mistake in Cottons don't mislead Quick wash about the delay" {
  set_time_limit(120s)
  eighths = Plan { ..first_plan, pattern: :eighths }
  tab = open_tab("/")
  play(tab, Player { delay: 30 }, plan: eighths)
  tab.click("Quick wash: Eighths, even or swung")
  play(tab, Player { delay: 30, swing: 60 }, plan: eighths)
  expect tab.texts(css(".word")) == ["Holding tempo", "60% swing", "Smooth"]
  expect tab.has_text(css("#delay"), "arrived 30 ms late.")
}

test "a round keeps showing its own soak when another tab picks a different program" {
  (first, second) = (open_tab("/"), open_tab("/"))
  store_soaks(first, [(:pulse, 8)])
  first.click("Start the wash")
  second.click("Delicates: Only the offbeats")
  wait(1s)
  expect first.texts(css(".cycle li"))[2] == "Soak 8 bars"
}

test "nothing that another tab saves changes the stage in a round, or makes an unsteady one grow" {
  set_time_limit(120s)
  change = each("shortest soak", "longest soak", "program and speed")
  plan = Plan { ..first_plan, soak_bars: 3 }
  tab = open_tab("/")
  store_soaks(tab, [(:pulse, 3)])
  play_with(tab, plan, Player { slope: -8 }.taps(plan), () => {
    tab.press("space")
    before = tab.texts(css("#stage"))
    match change {
      "shortest soak" => store_soaks(tab, [])
      "longest soak" => store_soaks(tab, [(:pulse, 16)])
      else =>
        tab.store(:local, "settings", json.encode(Settings { pattern: :telecoteco, tempo: 70 }))
    }

    expect tab.texts(css("#stage")) == before and tab.count(css(".sock")) == 4
  })

  expect tab.is_visible("Not steady yet") and not tab.has_text(css("#consequence"), "grows")
}

test "a letter drums on a fresh page, and along with a preview" {
  tab = open_tab("/")
  tab.press("j")
  expect Speaker.strike.calls.size == 1 and tab.count(css(".bubble")) == 1
  tab.click("Hear the part")
  tab.press("j")
  expect Speaker.strike.calls.size == 2 and tab.count(css(".bubble")) == 2
  expect tab.is_visible("Stop") and Speaker.play.calls.size == 1
}

// With more than a page of rounds in the log, its footer has a list that takes typing.
test "outside a round, a letter drums wherever the focus is, unless that takes typing" {
  set_time_limit(120s)
  tab = open_tab("/")
  store_log(tab, List.filled_by(12, i => log_entry(12 - i)))
  play(tab, Player {})

  var drummed = 0, typed = 0
  for _ in 0..40 {
    taps = Speaker.strike.calls.size
    tab.press("j")
    if tab.count(css("select:focus")) == 1 { typed += 1 } else { drummed += 1 }
    expect Speaker.strike.calls.size == taps + 1 - tab.count(css("select:focus"))
    tab.press("tab")
  }

  expect typed > 0 and drummed > 20
}

test "outside a round, Space presses the button that has the focus, and isn't a tap" {
  tab = open_tab("/")
  tab.focus("Hear the part")
  tab.press("space")
  expect tab.is_visible("Stop") and Speaker.strike.calls.size == 0
  tab.press("space")
  expect tab.is_visible("Hear the part") and Speaker.strike.calls.size == 0
  expect cue(tab).ends_with("with any letter, or tap the picture. In a round, Space works too.")

  tab.focus("Tap pad")
  tab.press("space")
  tab.press("j")
  expect Speaker.strike.calls.size == 2
}
