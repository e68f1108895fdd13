// Playing programs of one's own, which are put in the browser's storage.
import test_tabs { css, open_tab, wait }
import ./helpers {
  FakeSpeaker, first_plan, log_rows, logged_names, logged_rhythms, open_at, play, play_with,
  report_title, shown_soak, store_delay, store_programs, verdict,
}
import ./music/speaker { Speaker }
import ./rules/plan { Plan }
import ./rules/player { Player, own, son_clave }

with test_tabs, Speaker = FakeSpeaker {}

fn plan_of(grid: Str) -> Plan { Plan { ..first_plan, pattern: own(grid) } }

test "a program of one's own has its own soak, and is logged with its rhythm" {
  set_time_limit(120s)
  tab = open_tab("/")
  _ = store_programs(tab, [("Rumba", "x..x...x..x.x..."), ("Son clave", son_clave)])
  tab.click("Son clave: Your own")
  play(tab, Player { delay: 50, swing: 40 }, plan: plan_of(son_clave))
  expect verdict(tab) == ["A steady spin!", "The soak grows to 3 bars."]
  expect tab.texts(css(".detail"))[1]
    == "Compared with the beat, you kept playing the “&” about 40 ms late."
  expect log_rows(tab) == ["1 Son clave 100 2 bars dead on 40 ms late 0 ms Steady Again"]
  expect logged_rhythms(tab) == [son_clave]
  expect tab.name_of(css("#history [role=img]"))
    == "Socks on beat 1, the a of 1, the & of 2, the & of 3, beat 4"

  tab.click("Hear the band in your head")
  imagined = Speaker.play.calls[1].args.notes.filter(it => it.voice == :clave and it.time >= 12_000)
  expect imagined[..5].map(note => note.time - 12_000) == [0, 450, 940, 1540, 1800]

  for (program, soak) in [
    ("Rumba: Your own", "2 bars"),
    ("Cottons: Straight pulse", "2 bars"),
    ("Son clave: Your own", "3 bars"),
  ] {
    tab.click(program)
    expect shown_soak(tab) == soak
  }

  tab.click("Shorten it")
  expect shown_soak(tab) == "2 bars"
}

test "a lilt is named by its stroke, and by what it's measured against" {
  set_time_limit(120s)
  (grid, leaning_slot, detail) = each(
    (son_clave, 10, "the rest of the bar, you kept playing the “&” of 3"),
    (son_clave, 3, "the beat, you kept playing the “a”"),
    (".x....x..x....x.", 14, "the rest of the bar, you kept playing the “&” of 4"),
  )
  plan = Plan { ..plan_of(grid), soak_bars: 4 }
  tab = open_at(plan)
  play(tab, Player { delay: 50, leaning_slot, lean: 60 }, plan: plan)
  expect tab.texts(css(".detail"))[1] == "Compared with {detail} about 60 ms late."
}

test "sixteen socks are read by the saved delay, which they don't replace" {
  set_time_limit(120s)
  sixteenths = "xxxxxxxxxxxxxxxx"
  tab = open_tab("/")
  store_delay(tab, 250)
  _ = store_programs(tab, [("Son clave", son_clave), ("All", sixteenths)])
  tab.click("All: Your own")
  play(tab, Player { delay: 260, missed_slots: [16, 88] }, plan: plan_of(sixteenths))
  expect tab.is_visible("A steady spin!") and tab.is_visible("31 of 32 strokes tapped")
  expect tab.has_text(css("#delay"), "arrived 260 ms late.")
  expect tab.texts(css("#saved-delay")) == ["250 ms"]

  tab.click("Son clave: Your own")
  play(tab, Player { delay: 50 }, plan: plan_of(son_clave))
  expect report_title(tab) == "Off the socks?" and shown_soak(tab) == "2 bars"
  expect tab.count(css("#history tbody tr")) == 1
}

test "the report waits through a rest of two beats, even for someone who drags" {
  set_time_limit(120s)
  plan = Plan { ..plan_of("xx.x....x......."), tempo: each(70, 130) }
  tab = open_at(plan)
  tab.set_frame_rate(8)
  tab.click("Start the wash")
  var now = 0
  for slot in plan.pattern.slots(plan.first_slot(:wash), plan.first_slot(:done) + 32) {
    time = plan.time_of(slot) + max(0, plan.time_of(slot) - plan.start_of(:spin)) / 5
    wait(Duration.from_ms(time - now))
    now = time
    expect tab.count(css("#results")) == 0
    tab.press("space")
  }

  wait(3s)
  expect tab.is_visible("A steady spin!")
}

test "a round whose program is deleted meanwhile is played out and logged" {
  set_time_limit(120s)
  plan = plan_of(son_clave)
  tab = open_tab("/")
  _ = store_programs(tab, [("Son clave", son_clave)])
  tab.click("Son clave: Your own")
  play_with(tab, plan, Player { delay: 50 }.taps(plan), () => {
    tab.press("space")
    _ = store_programs(tab, [])
    expect tab.count(css(".sock")) == 5
  })

  expect verdict(tab) == ["A steady spin!", "This program has been deleted."]
  expect tab.is_checked("Cottons: Straight pulse") and shown_soak(tab) == "2 bars"
  expect logged_names(tab) == ["Son clave"]
  expect logged_rhythms(tab) == [son_clave]
}

test "what was saved before there were such programs still opens" {
  tab = open_tab("/")
  tab.store(:local, "settings", `{"pattern":"tresillo","tempo":120,"hears_taps":true}`)
  tab.store(:local, "ladder", `{"rungs":[["tresillo",3]]}`)
  tab.store(:local, "device", `{"delay":120}`)
  tab.store(
    :local,
    "log",
    `[{"number":7,"pattern":"tresillo","tempo":120,"soak_bars":4,"landing":-30,"lilt":0,"wobble":9,"was_steady":true}]`,
  )
  tab.reload()
  expect tab.is_checked("Mixed colors: Three, three, two")
  expect tab.texts(css("#tempo, #soak, #saved-delay")) == ["120 BPM", "6 bars", "120 ms"]
  expect log_rows(tab) == ["7 Mixed colors 120 4 bars 30 ms early straight 9 ms Steady Again"]
}

test "a program of one's own opens from its saved form, with its soak" {
  tab = open_tab("/")
  tab.store(
    :local,
    "programs",
    `{"programs":[[1,{"edition":1,"name":"Mine","rung":2,"grid":"x..x..x...x.x..."}]],"next_id":2}`,
  )
  tab.reload()
  tab.click("Mine: Your own")
  expect shown_soak(tab) == "4 bars" and tab.count(css(".sock")) == 5
}

test "a saved rhythm that can't be played isn't offered" {
  tab = open_tab("/")
  tab.store(
    :local,
    "programs",
    `{"programs":[[1,{"edition":1,"name":"Mine","rung":0,"grid":"................"}]],"next_id":2}`,
  )
  tab.reload()
  expect tab.count(css(".program")) == 5
}

test "a part that repeats within a beat comes with a warning until Cottons has measured the delay" {
  set_time_limit(120s)
  (grid, is_measured) = (".x.x.x.x.x.x.x.x", each(false, true))
  tab = open_tab("/")
  if is_measured { store_delay(tab, 250) }
  _ = store_programs(tab, [("Skank", grid)])
  tab.click("Skank: Your own")
  play(tab, Player { delay: 250 }, plan: plan_of(grid))
  expect tab.has_text(css("#delay"), if is_measured { "250 ms late" } else { "50 ms early" })
  expect tab.has_text(css("#delay"), "This part can hide a long delay.") != is_measured
}

test "the longest soak of the densest rhythm gets its report" {
  set_time_limit(120s)
  plan = Plan { pattern: own("xxxxxxxxxxxxxxxx"), tempo: 130, soak_bars: 16 }
  tab = open_at(plan)
  play(tab, Player { delay: 50, wobble: [22, -22, 0], missed_slots: [200] }, plan: plan)
  expect tab.is_visible("255 of 256 strokes tapped")
  expect verdict(tab) == ["A steady spin!", "The soak stays at 16 bars, the longest there is."]
}
