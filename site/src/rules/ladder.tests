import ./logbook { Entry }
import ./pattern { Pattern }
import ./plan { Plan, Tempo }
import ./player { Player, report_of }
import ./report

// For other tests, a ladder on which each of these programs has earned a soak of so many bars.
pub fn earned(soaks: [(Pattern, Int)]) -> Ladder {
  Ladder { rungs: Map.of(soaks, ((part, bars)) => (part, rung_of(bars))) }
}

pub fn rung_of(bars: Int) -> Rung {
  Rung(soak_lengths.find_where(length => length == bars) else panic("no soak has that length"))
}

test "steady rounds climb every rung, and then stay at the top" {
  var ladder = Ladder(), lengths = List<Int>()
  for _ in 0..8 {
    plan = Plan { pattern: :tresillo, tempo: 100, soak_bars: ladder.bars(:tresillo) }
    ladder.record(Player { delay: 50 }.report(plan))
    lengths.push(ladder.bars(:tresillo))
  }

  expect lengths == [3, 4, 6, 8, 12, 16, 16, 16]
  ladder.shorten(:tresillo)
  expect json.encode(ladder) == `{"rungs":[["tresillo",5]]}`
}

// Whether a first round lengthens its silence, and whether it's logged.
fn rewards(plan: Plan, player: Player, saved_delay: Int) -> (Bool, Bool) {
  var ladder = Ladder(), log = List<Entry>()
  if report.analyze(plan, player.taps(plan), saved_delay) is :measured(round) {
    ladder.record(round)
    logbook.add(edit log, round)
  }

  (ladder.bars(plan.pattern) > 2, not log.is_empty())
}

type DeviceDelay = Int where 0 <= it <= 280
type Nudge = Int where -50 <= it <= 50

test "on any device, a part earns its soak on the socks, and not an eighth away from them" (
  tempo: Tempo,
  device: DeviceDelay,
  nudge: Nudge,
) {
  for pattern in [Pattern.offbeats, :tresillo, :telecoteco] {
    plan = Plan { pattern, tempo, soak_bars: 2 }
    expect rewards(plan, Player { delay: device + nudge }, device) == (true, true)
    for shift in [-plan.time_of(2), plan.time_of(2)] {
      delay = device + nudge + shift

      // Beyond the delay's range, an uneven part is taken for another rhythm, as in the next test.
      if pattern == :offbeats or -plan.time_of(1) < delay < plan.time_of(3) {
        expect rewards(plan, Player { delay }, device) == (false, false)
      }
    }
  }
}

test "a tresillo that's an eighth early is also one that's a sixteenth late, with a stroke pushed" {
  plan = Plan { pattern: :tresillo, tempo: 70, soak_bars: 2 }
  round = report_of(plan, Player { delay: -429 }.taps(plan), known_delay: 0)
  expect round.delay == 214 and round.counts()
  expect round.timing.lilts.map(lilt => lilt.lean.round()) == [-214.0]
}
