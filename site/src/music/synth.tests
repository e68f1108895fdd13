import ./score { Voice }

test "every voice can be heard, doesn't clip, speaks within 10 ms and ends without a click" {
  for voice in Voice.all {
    levels = samples(voice).map(sample => F64(sample).abs())
    peak = levels.max() else 0.0
    expect 0.1 < peak < 1.0
    expect levels[..sample_rate / 100].any(level => level > peak / 2.0)
    expect levels[0] == 0.0 and levels[levels.size - 1] < 0.001
  }
}
