// What's saved between visits. It's only the moves, so a saved season is replayed through the same
// rules as a live one, and can't hold anything that they forbid.
import json { Json }
import ./season { Move }
import ./village { Kind, VillageNumber, kind_of, villages_of_a_kind }

const published_kept = 50

pub data Entry { key village: VillageNumber, moves: List<Move> }
Entry is Json

pub data Journal {
  // The village that was worked on most recently comes first.
  entries: List<Entry> = [],
  // Whether the save had anything else in it that couldn't be read.
  is_damaged: Bool = false,
}

pub Journal is Json {
  is_saved = true
  skip is_damaged
}

pub spec fn lists_each_once(journal: Journal) -> Bool {
  journal.entries.all_distinct(entry => entry.village)
}

pub fn Journal.moves_at(self, village: VillageNumber) -> List<Move> {
  claim match @entries.find_where(entry => entry.village == village) {
    some(at) => result == @entries[at].moves
    none => result.is_empty()
  }

  entry = @entries.first_where(it => it.village == village) else return []
  entry.moves
}

// The other villages of a kind that are undug, or all of the others if none is.
pub fn Journal.villages_to_try(self, here: VillageNumber, kind: Kind) -> List<VillageNumber> {
  claim not result.is_empty()
    and every village in result { kind_of(village) == kind and village != here }

  known = Set.of(@entries.map(entry => entry.village))
  others = List
    .filled_by(villages_of_a_kind, index => VillageNumber(kind.first_number + index))
    .filter(it => it != here)
  undug = others.filter(village => not known.has(village))
  if undug.is_empty() { others } else { undug }
}

pub fn Journal.record(edit self, village: VillageNumber, made: [Move]) {
  spec others = (old @entries).filter(entry => entry.village != village)
  spec finished = others.filter(entry => entry.moves.has(:publish))
  spec places = if (old @moves_at(village) + made).has(:publish) { 49 } else { 50 }
  spec kept = finished[..min(finished.size, places)]
  claim @entries[0].village == village and @moves_at(village) == old @moves_at(village) + made
  claim @entries[1..] == others.filter(entry => not entry.moves.has(:publish) or kept.has(entry))
  claim if lists_each_once(old self) { lists_each_once(self) }

  // Another village's moves are never changed, and are only forgotten once fifty published villages
  // are ahead of it.
  claim if lists_each_once(old self) {
    every other: VillageNumber {
      other == village
        or @moves_at(other) == old @moves_at(other)
        or (@moves_at(other).is_empty()
          and finished.size > places
          and every entry in kept { entry.village != other })
    }
  }

  // Nothing that's done at one village costs an unfinished season at another.
  claim every other: VillageNumber {
    other == village
      or (old @moves_at(other)).has(:publish)
      or @moves_at(other) == old @moves_at(other)
  }

  @is_damaged = false
  moves = @moves_at(village) + made
  proof filtering(@entries, entry => entry.village != village)
  @entries.retain(entry => entry.village != village)

  published = @entries.filter(entry => entry.moves.has(:publish))
  room = if moves.has(:publish) { published_kept - 1 } else { published_kept }
  latest = published[..min(published.size, room)]
  proof filtering(@entries, entry => not entry.moves.has(:publish) or latest.has(entry))
  @entries.retain(entry => not entry.moves.has(:publish) or latest.has(entry))
  spec rest = @entries
  @entries.insert(0, Entry { village, moves })
  prove every other: VillageNumber {
    other == village or record_of(@entries, other) == record_of(rest, other)
  }
}

spec fn record_of(entries: [Entry], village: VillageNumber) -> Entry? {
  entries.first_where(entry => entry.village == village)
}

// A village's record is still its first after any filter that it passes.
proof fn filtering(entries: [Entry], passes: fn(Entry) -> Bool) {
  claim every village: VillageNumber {
    if record_of(entries, village) is some(entry) and passes(entry) {
      record_of(entries.filter(passes), village) == entry
    }
  }

  claim if entries.all_distinct(entry => entry.village) {
    entries.filter(passes).all_distinct(entry => entry.village)
  }

  if entries.size > 0 { filtering(entries[..entries.size - 1], passes) }
}
