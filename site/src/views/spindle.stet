// The shape of a swell: a smooth outline that's as wide on its left as on its right.

// The swell's whole width at one height.
pub data Girth { y: F64, width: F64 }

// An SVG path through the girths, which run from top to bottom, centered on x = 0.
pub fn spindle(girths: [Girth]) -> Text { "M{side(girths, 0.5)}L{side(girths.reversed(), -0.5)}Z" }

fn side(girths: [Girth], scale: F64) -> Text {
  var path = point(girths[0].width * scale, girths[0].y)
  for at in 1..girths.size {
    (from, to) = (girths[at - 1], girths[at])
    third = (to.y - from.y) / 3.0
    leaving = point((from.width + slope(girths, at - 1) * third) * scale, from.y + third)
    arriving = point((to.width - slope(girths, at) * third) * scale, to.y - third)
    path.add("C{leaving} {arriving} {point(to.width * scale, to.y)}")
  }

  path
}

// The harmonic mean of the slopes on either side never overshoots, so the curve adds no peak or
// dent that isn't in the numbers.
fn slope(girths: [Girth], at: Int) -> F64 {
  if at == 0 or at == girths.size - 1 { return 0.0 }
  before = rise(girths[at - 1], girths[at])
  after = rise(girths[at], girths[at + 1])
  if before * after <= 0.0 { 0.0 } else { 2.0 * before * after / (before + after) }
}

fn rise(from: Girth, to: Girth) -> F64 { (to.width - from.width) / (to.y - from.y) }

fn point(x: F64, y: F64) -> Text { "{x.to_fixed(1)},{y.to_fixed(1)}" }

expect spindle([Girth { y: 0.0, width: 2.0 }, Girth { y: 3.0, width: 8.0 }])
  == "M1.0,0.0C1.0,1.0 4.0,2.0 4.0,3.0L-4.0,3.0C-4.0,2.0 -1.0,1.0 -1.0,0.0Z"
