// The styles of jar. Every village makes all of them, but in an order of its own, so neither a
// style's look nor its place in this table says anything about its age.
pub table Style | title: Str {
  zigzag        | "Zigzag"
  cord          | "Cord"
  dotted        | "Dotted"
  wave          | "Wave"
  lattice       | "Lattice"
  ringed        | "Ringed"
  comb          | "Comb"
}

pub const style_count = 7

// A whole number for each style, in the order of the table.
pub type Mix = [Int; style_count]

expect Style.all.size == style_count
