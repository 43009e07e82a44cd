import ./notebook { Notebook }
import ./pit { Pit }
import ./style { Mix, Style }

// A notebook in which each pit, from Alder to Lark, has given this many of each style.
pub fn notebook_of(counts: fn(Int) -> Mix) -> Notebook {
  var notebook = Notebook([List<Style>(); 12])
  for index, pit in Pit.all {
    notebook.record(pit, Style.all.flat_map(style => List.filled(counts(index)[Int(style)], style)))
  }

  notebook
}

// From each pit to the next, Zigzag loses one of eleven fragments to Cord.
pub fn steady_change(index: Int) -> Mix { [11 - index, index, 0, 0, 0, 0, 0] }

// The pits take turns at having eight Zigzag and two Cord, and two Zigzag and eight Cord.
pub fn two_camps(index: Int) -> Mix {
  if index % 2 == 0 { [8, 2, 0, 0, 0, 0, 0] } else { [2, 8, 0, 0, 0, 0, 0] }
}

// What twenty days of even digging turn up at Marlmere.
pub const marlmere_finds: List<Mix> = [
  [0, 8, 1, 0, 0, 0, 7], [12, 0, 0, 0, 0, 2, 2], [2, 8, 1, 0, 0, 0, 5], [0, 2, 8, 5, 0, 0, 1],
  [0, 0, 2, 11, 3, 0, 0], [0, 1, 2, 11, 2, 0, 0], [7, 0, 0, 0, 0, 0, 9], [0, 0, 0, 7, 9, 0, 0],
  [2, 0, 0, 0, 0, 8, 0], [0, 2, 6, 2, 0, 0, 0], [1, 2, 0, 0, 0, 0, 7], [6, 0, 0, 0, 0, 4, 0],
]
