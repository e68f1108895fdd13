import ../rules/plan { Plan }
import ../rules/player { Player, PresetPlan, report_of }
import ./score { Voice }

const eighths = Plan { pattern: :eighths, tempo: 100, soak_bars: 2 }

// When a voice first sounds in the silence, which starts at 12,000 ms.
fn first_times(player: Player, mix: Mix, voice: Voice) -> List<Int> {
  notes(player.report(eighths), mix)
    .filter(note => note.voice == voice and note.time >= 12_000)
    .map(note => note.time - 12_000)
    .first_items(5)
    .list()
}

test "the imagined clave plays exactly the player's taps, less their device's delay" (
  plan: PresetPlan,
) {
  player = Player { slope: -3, swing: 25, wobble: [0, 14, -9] }
  imagined = notes(Player { ..player, delay: 90 }.report(plan), Mix {}).filter(
    note => note.voice == :clave and note.slot is some(slot) and 80 <= slot < plan.first_slot(:spin)
  )

  // Where every stroke is an "&", a swing holds them all back alike, which is just more delay.
  swing_taken_out = if plan.pattern == :offbeats { 25 } else { 0 }
  expect imagined.map(note => note.time + swing_taken_out)
    == player.taps(plan)[plan.strokes(:wash, :soak).size..]
}

test "each habit can be heard alone, and the shaker fills in between the taps" {
  player = Player { slope: -5, swing: 60 }
  expect first_times(player, Mix {}, :shaker) == [0, 175, 350, 465, 580]
  expect first_times(player, Mix { only: :drift }, :shaker) == [0, 145, 290, 435, 580]
  expect first_times(player, Mix { only: :lilt }, :shaker) == [0, 180, 360, 480, 600]
  expect first_times(player, Mix { only: :wobble }, :shaker) == [0, 150, 300, 450, 600]
}

test "the beeps keep the real band's time" {
  player = Player { slope: -5 }
  expect first_times(player, Mix { has_beeps: true }, :high_beep) == [0, 600, 1200, 1800, 2400]
  expect first_times(player, Mix {}, :high_beep) == []
}

test "the band stops with a player who gave up, and lands nowhere" {
  plan = Plan { pattern: :pulse, tempo: 100, soak_bars: 16 }
  round = report_of(plan, Player { slope: -6 }.taps(plan)[..24])
  expect notes(round, Mix { only: each(none, some(:drift)) }).last()?.time == 12_000 + 7 * 576
}
