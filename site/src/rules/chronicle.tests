import ./village { Village, VillageNumber }

test "each of the twenty jars stands for five" (number: VillageNumber, decade: Decade) {
  past = Village(number).history
  jars = twenty_jars(past, decade)
  for style in Style.all {
    expect (5 * jars.count(jar => jar == style) - past.popularity(style, decade)).abs() < 5
  }
}

test "nothing is fading at the founding, and nothing is rising at the end" {
  past = Village(1).history
  expect trends(past, 0) == Trends { fading: none, favorite: :ringed, rising: :zigzag }
  expect trends(past, 30) == Trends { fading: :comb, favorite: :cord, rising: :dotted }
  expect trends(past, 60) == Trends { fading: :wave, favorite: :lattice, rising: none }
}
