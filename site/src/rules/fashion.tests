import random

test "every style has a real rise and fall, at a time of its own" (seed: u32) {
  var rng = random.new(seed)
  history = invent_history(edit rng)
  succession = history.succession()
  for turn, style in succession {
    expect history.popularity(style, history.peak(style)) >= 25
    if turn > 0 {
      expect history.peak(style) > history.peak(succession[turn - 1])
    }

    if turn > 1 { expect history.popularity(style, 0) <= 10 }
    if turn < 5 { expect history.popularity(style, 60) <= 10 }
  }
}

test "any style may be the oldest" {
  var oldest = Set<Style>()
  for seed in 0..60 {
    var rng = random.new(seed)
    oldest.add(invent_history(edit rng).succession()[0])
  }

  expect oldest.size == 7
}
