import random
import ./pattern { Pattern, presets }
import ./plan { Plan }

const pulse = Plan { pattern: :pulse, tempo: 100, soak_bars: 8 }

// The (tap, stroke) pairs for taps against a stroke every 600 ms.
fn pairs(taps: [Int]) -> List<(Int, Int)> {
  layout = Layout(pulse, pulse.pattern.slots(0, 160))
  match_taps(taps, layout, :followed).pairs.map(pair => (Int(pair.tap), Int(pair.stroke)))
}

expect pairs([]) == []
expect match_taps([5], Layout(pulse, []), :followed).pairs.is_empty()
expect pairs([10, 590, 1810, 2400]) == [(0, 0), (1, 1), (2, 3), (3, 4)]

test "a key that bounces gets one match, for the closer tap" {
  expect pairs([0, 600, 660, 1200]) == [(0, 0), (1, 1), (3, 2)]
  expect pairs([0, 540, 600, 1200]) == [(0, 0), (2, 1), (3, 2)]
  expect pairs([0, 600, 600, 1200]).map(pair => pair.1) == [0, 1, 2]
}

test "a tap halfway between two strokes is left out" {
  expect pairs([0, 600, 900, 1200, 1800]) == [(0, 0), (1, 1), (3, 2), (4, 3)]
}

test "someone who ends whole beats from the band keeps their own strokes" {
  beat = each(540, 660)
  missed = each(0..40)
  meant = List.filled_by(40, i => i).filter(stroke => stroke != missed)
  expect pairs(meant.map(stroke => stroke * beat)).map(pair => pair.1) == meant
}

// This player drifts by up to 8%, swings by up to a third of a gap, wobbles by 20 ms, misses one
// stroke in ten and sometimes bounces. Each tap comes with the stroke that it was meant for.
fn untidy_taps(plan: Plan, seed: Int) -> List<(Int, Int)> {
  var rng = random.new(seed), taps = List<(Int, Int)>()
  slope = 0.16 * (rng.float() - 0.5)
  swing = rng.below(min(plan.gap() / 3, 100))
  for stroke, slot in plan.strokes(:wash, :spin) {
    if rng.chance(0.1) { continue }
    due = plan.time_of(slot)
    lilt = if (slot / plan.pattern.shortest_gap()) % 2 == 1 { swing } else { 0 }
    drift = slope * F64(max(0, due - plan.start_of(:soak)))
    time = due + lilt + (drift + 20.0 * rng.normal()).to_int_clamped()
    taps.push((time, stroke))
    if rng.chance(0.04) { taps.push((time + 30, stroke)) }
  }

  taps.sorted()
}

// Whether a fifth of the taps went unmatched, or three in a row got the wrong strokes.
fn loses_player(plan: Plan, seed: Int) -> Bool {
  layout = Layout(plan, plan.strokes(:wash, :done))
  taps = untidy_taps(plan, seed)
  found = match_taps(taps.map(tap => tap.0), layout, :followed).pairs
  is_right = found.map(pair => pair.stroke == taps[pair.tap].1)
  found.size * 5 < taps.size * 4 or is_right.split_where(it => it).any(wrong => wrong.size >= 3)
}

test "an untidy player is followed through a long silence" {
  set_time_limit(120s)
  var lost = List<(Pattern, Int, Int)>()
  for pattern in presets {
    for tempo in [70, 100, 130] {
      for seed in 0..200 {
        if loses_player(Plan { pattern, tempo, soak_bars: 8 }, seed) {
          lost.push((pattern, tempo, seed))
        }
      }
    }
  }

  expect lost == []
}
