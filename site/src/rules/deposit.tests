import random

const inventory: Mix = [50, 0, 30, 1, 0, 19, 0]

fn tally(deposit: Deposit) -> List<Int> {
  Style.all.map(style => deposit.found.count(it => it == style))
}

test "digging a pit out gives exactly its inventory" (seed: u32, handfuls: List<u8>) {
  var deposit = Deposit(inventory, random.new(seed))
  for handful in handfuls { deposit.dig(handful) }

  deposit.dig(100)
  expect tally(deposit) == [50, 0, 30, 1, 0, 19, 0]
}

test "every buried fragment is as likely to be drawn as any other" {
  var totals = [0; 7]
  for seed in 0..1000 {
    var deposit = Deposit(inventory, random.new(seed))
    deposit.dig(10)
    for style in deposit.found { totals[Int(style)] += 1 }
  }

  // Of 10,000 fragments, each hundred stands for one in the pit. The margin is three deviations.
  for style, total in totals { expect (total - inventory[style] * 100).abs() <= 150 }
}

test "fragments are lined up by style" {
  styles = [0, 49, 50, 79, 80, 81, 99].map(position => style_of_fragment(inventory, position))
  expect styles == [:zigzag, :zigzag, :dotted, :dotted, :wave, :ringed, :ringed]
}
