import ./plan { Plan }
import ./player { Player }

test "a full log drops its oldest rounds, and goes on counting" {
  round = Player {}.report(Plan { pattern: :pulse, tempo: 100, soak_bars: 2 })
  var entries = List<Entry>()
  for _ in 0..102 { add(edit entries, round) }

  expect entries.size == 100 and entries[0].number == 102 and entries[99].number == 3
}
