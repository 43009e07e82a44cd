import ./notebook { Notebook }
import ./pit { Pit }
import ./style { Mix, Style }

// A notebook in which each pit, from Alder to Lark, has given this many of each style.
pub fn notebook_of(counts: fn(Int) -> Mix) -> Notebook {
  var notebook = Notebook([List<Style>(); 12])
  for index, pit in Pit.all {
    notebook.record(pit, Style.all.flat_map(style => List.filled(counts(index)[Int(style)], style)))
  }

  notebook
}

// From each pit to the next, Zigzag loses one of eleven fragments to Cord.
pub fn steady_change(index: Int) -> Mix { [11 - index, index, 0, 0, 0, 0, 0] }
