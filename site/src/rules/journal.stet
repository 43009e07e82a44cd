// What's saved between visits. It's only the moves, so a saved season is replayed through the same
// rules as a live one, and can't hold anything that they forbid.
import json { Json }
import ./season { Move }
import ./village { VillageNumber }

const villages_kept = 50

pub data Entry { key village: VillageNumber, moves: List<Move> }
Entry is Json

// The village that was worked on most recently comes first.
pub data Journal { entries: List<Entry> = [] }
pub Journal is Json

pub fn read_save(text: Str) -> Journal? { json.try_decode<Journal>(text) }

pub fn Journal.moves_at(self, village: VillageNumber) -> List<Move> {
  claim match @entries.find_where(entry => entry.village == village) {
    some(at) => result == @entries[at].moves
    none => result.is_empty()
  }

  entry = @entries.first_where(it => it.village == village) else return []
  entry.moves
}

pub fn Journal.record(edit self, village: VillageNumber, move: Move) {
  spec others = (old @entries).filter(entry => entry.village != village)
  claim @entries[0].village == village and @moves_at(village) == old @moves_at(village) + [move]
  claim @entries[1..] == others[..min(others.size, 49)]

  // Another village's moves are never changed, and are only forgotten once fifty are ahead of it.
  claim every other: VillageNumber {
    other == village
      or @moves_at(other) == old @moves_at(other)
      or (@moves_at(other).is_empty()
        and others.size >= 50
        and every entry in others[..49] { entry.village != other })
  }

  moves = @moves_at(village) + [move]
  @entries.retain(entry => entry.village != village)
  @entries.insert(0, Entry { village, moves })
  if @entries.size > villages_kept { @entries.truncate(villages_kept) }
}
