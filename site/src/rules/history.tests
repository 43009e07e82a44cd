// The first style is wished its `share` in each decade, and the second has the rest.
fn two_styles(share: fn(Int) -> F64) -> History {
  History.following(List.filled_by(61, decade => [
    share(decade),
    100.0 - share(decade),
    0.0,
    0.0,
    0.0,
    0.0,
    0.0,
  ]))
}

test "a wish that has one peak is followed to the nearest jar" {
  history = two_styles(decade => 10.3 + F64(decade))
  for decade in 0..=60 {
    expect history.mixes[decade] == [10 + decade, 90 - decade, 0, 0, 0, 0, 0]
  }

  expect history.peak(:zigzag) == 60 and history.peak(:cord) == 0
}

test "a wish for a revival is ignored" {
  history = two_styles(decade => if decade < 20 { 80.0 } else if decade < 40 { 10.0 } else { 60.0 })
  expect [0, 30, 60].map(decade => history.popularity(:zigzag, decade)) == [80, 10, 10]
}
