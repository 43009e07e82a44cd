// What's saved between visits. It's only the moves, so a saved season is replayed through the same
// rules as a live one, and can't hold anything that they forbid.
import json { Json }
import ./season { Move }
import ./village { VillageNumber }

const villages_kept = 50

pub data Entry { key village: VillageNumber, moves: List<Move> }

// The village that was worked on most recently comes first.
pub data Journal { entries: List<Entry> = [] }
pub Journal is Json

pub fn Journal.moves_at(self, village: VillageNumber) -> List<Move> {
  entry = @entries.first_where(it => it.village == village) else return []
  entry.moves
}

pub fn Journal.record(edit self, village: VillageNumber, move: Move) {
  moves = @moves_at(village) + [move]
  @entries.retain(entry => entry.village != village)
  @entries.insert(0, Entry { village, moves })
  if @entries.size > villages_kept { @entries.truncate(villages_kept) }
}
