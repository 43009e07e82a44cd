import ./pit { Pit }
import ./score { clean_pits }

// In an ordinary village, each wrong pair loses one point.
fn ordinary_grade(wrong_pairs: Int) -> Grade { grade(66 - wrong_pairs, false, wrong_pairs) }

test "an order is upside down just when it would be at least fair the other way up" {
  for wrong in 0..=66 {
    expect (ordinary_grade(wrong) == :upside_down)
      == (ordinary_grade(66 - wrong) is :flawless | :close | :fair)
  }
}

test ordinary_grade {
  0  => :flawless
  1  => :close
  3  => :close
  4  => :fair
  12 => :fair
  13 => :muddled
}

// Village 100001 with its clean pits upside down, but for this many pairs.
fn nearly_upside_down(right: Int, aside: Pit?) -> Arrangement {
  village = Village(100_001)
  var arranged = Arrangement()
  if aside is some(pit) { arranged.set_aside(pit) }
  for pit in clean_pits(village.true_order(), village).filter(pit => pit != aside) {
    arranged.place(pit, 0)
  }

  arranged.place(:kite, arranged.row_of(:kite) - 8)
  arranged.place(:alder, arranged.row_of(:alder) - (right - 8))
  expect right_pairs(arranged, village) == right
  arranged
}

test "twelve right pairs are upside down, and thirteen aren't, whichever pit is aside" {
  village = Village(100_001)
  for aside in [none, some(Pit.heron), some(Pit.elm)] {
    expect outcome(nearly_upside_down(12, aside), village) == :upside_down
    expect outcome(nearly_upside_down(13, aside), village)
      == if aside == :heron { Grade.muddled } else { Grade.slipped_past }
  }
}
