import ./plan { Plan }
import ./steadiness { Marks }

const steady = Marks { drift: 0, drift_limit: 150, wobble: 0, slips: 0, strokes: 8 }

test "steady rounds climb every rung, and then stay at the top" {
  var ladder = Ladder(), lengths = List<Int>()
  for _ in 0..8 {
    ladder.climb(Plan { pattern: :tresillo, tempo: 100, soak_bars: ladder.bars(:tresillo) }, steady)
    lengths.push(ladder.bars(:tresillo))
  }

  expect lengths == [3, 4, 6, 8, 12, 16, 16, 16]
  ladder.shorten(:tresillo)
  expect json.encode(ladder) == `{"rungs":[["tresillo",5]]}`
}
