// The rubbish pits, named from west to east. Where a pit lies says nothing about its age.
pub table Pit | title: Str {
  alder       | "Alder"
  badger      | "Badger"
  crow        | "Crow"
  dock        | "Dock"
  elm         | "Elm"
  fox         | "Fox"
  gorse       | "Gorse"
  heron       | "Heron"
  ivy         | "Ivy"
  jay         | "Jay"
  kite        | "Kite"
  lark        | "Lark"
}

pub const pit_count = 12

expect Pit.all.size == pit_count
