import ./ladder
import ./plan { Plan }
import ./player { Player, son_clave }

const rumba_clave = "x..x...x..x.x..."

fn draft(name: Str, grid: Str, id: Int? = none) -> Draft { Draft { id, name, grid: Grid(grid) } }

// For other tests too, a rack of (name, grid) programs that have each earned a soak of so many
// bars.
pub fn earned(programs: [(Text, Text)], bars: Int) -> Rack {
  var rack = Rack()
  for (name, grid) in programs {
    _ = rack.save(draft(name, grid)) catch _ { panic("it's a fair program") }
  }

  for _, edit program in rack.programs { program.rung = ladder.rung_of(bars) }

  rack
}

fn with_clave() -> Rack { earned([("Son clave", son_clave)], 2) }

fn refusals(take rack: Rack, tried: Draft) -> List<Reason> {
  _ = rack.save(tried) catch _ { return rack.objections(tried) }
  []
}

fn round_of(program: Own, bars: SoakBars, player: Player = Player { delay: 50 }) -> Report {
  player.report(Plan { pattern: :own(program), tempo: 100, soak_bars: bars })
}

test "a rhythm needs four socks, no gap of over two beats, and no twin" {
  tried = [
    "x...x...x.......",
    "xx.x...x........",
    "xx.x....x.......",
    "xxx.........x...",
    "x..x..x.x..x..x.",
    son_clave,
  ]
  expect tried.map(grid => refusals(with_clave(), draft("Mine", grid))) == [
    [:few_socks],
    [:long_gap(9)],
    [],
    [:long_gap(10)],
    [:taken_rhythm("Mixed colors")],
    [:taken_rhythm("Son clave")],
  ]
}

test "of all the rhythms there are, just those are playable" {
  set_time_limit(120s)
  for bits in 0..65_536 {
    grid = List.filled_by(16, i => if (bits >> i) & 1 == 1 { "x" } else { "." }).join("")
    expect is_playable(Grid(grid))
      == (grid.replace(".", "").size >= 4 and not "{grid}{grid}".contains("........"))
  }
}

test "a name has 1 to 24 characters without its outer spaces, and is no other's in any case" {
  var rack = with_clave()
  expect rack.save(draft("\u{a0} Baião  ", "x..x..x.x...x...")).name == "Baião"
  names = ["", " \t ", " cottons ", "SON CLAVE", "BAIA\u{303}O", "Baiao", "a".repeat(25)]
  expect names.map(name => refusals(rack, draft(name, rumba_clave))) == [
    [:no_name],
    [:no_name],
    [:taken_name("Cottons")],
    [:taken_name("Son clave")],
    [:taken_name("Baião")],
    [],
    [:long_name],
  ]
  for letter in ["a", "ã", "a\u{303}", "🥁"] {
    expect refusals(rack, draft(" {letter.repeat(24)} ", rumba_clave)) == []
  }
}

expect refusals(Rack(), Draft {}) == [:no_name, :few_socks]
expect refusals(with_clave(), draft("SON clave", son_clave, id: 1)) == []

test "there's no room for a ninth program, but the eight can be changed" {
  var rack = Rack()
  for i in 1..=8 {
    _ = rack.save(draft("No. {i}", "x".repeat(8 + i).pad_end(16, '.')))
  }

  expect refusals(rack, draft("Ninth", son_clave)) == [:no_room]
  expect refusals(rack, draft("Third", son_clave, id: 3)) == []
  rack.delete(3)
  expect rack.save(draft("Third", son_clave, id: 3)).id == 9
  expect rack.all().map(own => own.id) == [1, 2, 4, 5, 6, 7, 8, 9]
}

test "steady rounds climb every rung, and others don't" {
  var rack = with_clave(), lengths = List<Int>()
  clave = rack.all()[0]
  rack.record(round_of(clave, 2, Player { delay: 50, slope: -8 }))
  rack.record(round_of(clave, 2, Player { delay: 300 }))
  for _ in 0..8 {
    bars = rack.bars(1) else panic("it was saved")
    lengths.push(bars)
    rack.record(round_of(clave, bars))
  }

  expect lengths == [2, 3, 4, 6, 8, 12, 16, 16]
  rack.shorten(1)
  expect json.encode(rack)
    == `{"programs":[[1,{"edition":1,"name":"Son clave","grid":"x..x..x...x.x...","rung":5}]],"next_id":2}`
}

// What two windows might do to a program. A round is begun in one step, and finished in another.
type Step = save(is_rumba: Bool, is_renamed: Bool) | delete | begin | finish | shorten

test "a soak grows only by a round of the socks that its program has had all along" (
  steps: List<Step>,
) {
  set_time_limit(120s)
  var rack = with_clave(), id = 1, playing: (Own, SoakBars)? = none
  var socks: Text? = son_clave, rung = 0, is_disturbed = false
  for step in steps.first_items(30) {
    match step {
      :save(is_rumba, is_renamed) => {
        grid = if is_rumba { rumba_clave } else { son_clave }
        id = rack.save(draft(if is_renamed { "Clave" } else { "Son clave" }, grid, id: id)).id
        if socks != grid { (socks, rung, is_disturbed) = (grid, 0, true) }
      }
      :delete => {
        rack.delete(id)
        (socks, is_disturbed) = (none, true)
      }
      :begin => if rack.find(id) is some(own) {
        (playing, is_disturbed) = ((own, soak_lengths[rung]), false)
      }
      :finish => if playing.take() is some((own, bars)) {
        rack.record(round_of(own, bars))
        if not is_disturbed and bars == soak_lengths[rung] { rung = min(rung + 1, 6) }
      }
      :shorten => {
        rack.shorten(id)
        rung = max(rung - 1, 0)
      }
    }

    expect rack.find(id)?.grid == socks and rack.bars(id) == socks.map(_ => soak_lengths[rung])
  }
}

test "a round lengthens nothing if its socks were changed and then changed back" {
  var rack = with_clave()
  round = round_of(rack.all()[0], 2)
  _ = rack.save(draft("Son clave", rumba_clave, id: 1))
  _ = rack.save(draft("Son clave", son_clave, id: 1))
  rack.record(round)
  expect rack.bars(1) == 2
}
