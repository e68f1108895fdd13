import ../rules/plan { Plan }

test "nothing is struck in the silence, and the band is back exactly as it ends" (plan: Plan) {
  after_wash = round(plan).first_where(note => note.time >= plan.start_of(:soak))
  expect after_wash?.time == plan.start_of(:spin)
}

test "the clave plays the very strokes that taps are matched to" (plan: Plan) {
  expect round(plan).filter(note => note.voice == :clave).map(note => note.time)
    == (plan.strokes(:wash, :soak) + plan.strokes(:spin, :done)).map(slot => plan.time_of(slot))
}

test "four beeps count in, and two whistles call the silence" {
  notes = round(Plan { pattern: :pulse, tempo: 120, soak_bars: 2 })
  expect notes.filter(note => note.voice.musician == :panel).map(note => note.time)
    == [0, 500, 1000, 1500, 9000, 9500]
}
