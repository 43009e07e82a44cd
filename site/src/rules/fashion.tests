import random

// Two turns from its peak, the widest and strongest bell curve among the weakest has 13.8%.
const most_when_out_of_fashion = 14

test "every style has a real rise and fall, at a time of its own" (seed: u32) {
  expect_rises_and_falls(seed)
}

test "a style that lingers to the end has still faded" { expect_rises_and_falls(4237466086) }

fn expect_rises_and_falls(seed: u32) {
  var rng = random.new(seed)
  history = invent_history(edit rng)
  succession = history.succession()
  for turn, style in succession {
    expect history.popularity(style, history.peak(style)) >= 25
    if turn > 0 {
      expect history.peak(style) > history.peak(succession[turn - 1])
    }

    if turn > 1 {
      expect history.popularity(style, 0) <= most_when_out_of_fashion
    }

    if turn < 5 {
      expect history.popularity(style, 60) <= most_when_out_of_fashion
    }
  }
}

test "any style may be the oldest" {
  var oldest = Set<Style>()
  for seed in 0..60 {
    var rng = random.new(seed)
    oldest.add(invent_history(edit rng).succession()[0])
  }

  expect oldest.size == 7
}
