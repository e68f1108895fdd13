import ./plan { Plan }
import ./player { Player, son_clave }
import ./rack { Draft }

test "a full log drops its oldest rounds, and goes on counting" {
  round = Player {}.report(Plan { pattern: :pulse, tempo: 100, soak_bars: 2 })
  var entries = List<Entry>()
  for _ in 0..102 { add(edit entries, round) }

  expect entries.size == 100 and entries[0].number == 102 and entries[99].number == 3
}

test "a full log keeps the entry that's played again, and drops the oldest of the others" {
  (pressed, last_two) = each((1, [3, 1]), (2, [3, 2]), (3, [3, 2]), (100, [3, 2]))
  round = Player {}.report(Plan { pattern: :pulse, tempo: 100, soak_bars: 2 })
  var entries = List<Entry>()
  for _ in 0..100 { add(edit entries, round) }

  repeated = copy entries[100 - pressed]
  add(edit entries, round, repeated: repeated)
  expect entries.size == 100 and entries[0].number == 101
  expect entries[98..].map(entry => entry.number) == last_two.list()
}

test "an entry follows its program through a new name, other socks and back, until it's deleted" {
  var programs = Rack(), entries = List<Entry>()
  draft = Draft { id: 1, name: "Son clave", grid: pattern.Grid(son_clave) }
  plan = Plan { pattern: :own(programs.save(draft)), tempo: 90, soak_bars: 2 }
  add(edit entries, Player {}.report(plan))
  expect entries[0].repeat(programs, Ladder()) == :ready(plan)

  renamed = programs.save(Draft { ..draft, name: "Clave" })
  expect entries[0].repeat(programs, Ladder()) == :ready(Plan { ..plan, pattern: :own(renamed) })

  _ = programs.save(Draft { ..draft, grid: "x..x...x..x.x..." })
  expect entries[0].repeat(programs, Ladder()) == :other_socks

  restored = programs.save(draft)
  expect entries[0].repeat(programs, Ladder()) == :ready(Plan { ..plan, pattern: :own(restored) })

  programs.delete(1)
  _ = programs.save(draft)
  expect entries[0].repeat(programs, Ladder()) == :deleted
}
