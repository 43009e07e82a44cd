// The moves that one tab has made and couldn't save. They're kept apart from the saved journal, so
// that they can be added to whatever other tabs save meanwhile.
import ./journal { Journal }
import ./season { Move }
import ./village { VillageNumber }

// One village's unsaved moves, and the saved ones that they went on from.
data Draft { village: VillageNumber, saved: List<Move>, unsaved: List<Move> }

// The village that was worked on most recently comes last.
pub type Backlog { drafts: List<Draft> = [] }
  claim @drafts.all_distinct(draft => draft.village)

pub fn Backlog.new() -> Backlog { Backlog {} }

spec fn draft_at(backlog: Backlog, village: VillageNumber) -> Draft? {
  backlog.drafts.first_where(draft => draft.village == village)
}

pub fn Backlog.add(edit self, journal: Journal, village: VillageNumber, move: Move) {
  spec earlier = draft_at(old self, village)
  claim @drafts[..@drafts.size - 1] == (old @drafts).filter(draft => draft.village != village)
  claim @drafts.last() is some(last) and last.village == village and match earlier {
    some(draft) => last.saved == draft.saved and last.unsaved == draft.unsaved + [move]
    none => last.saved == journal.moves_at(village) and last.unsaved == [move]
  }

  var draft = @drafts.first_where(it => it.village == village)
    else Draft { village, saved: journal.moves_at(village), unsaved: [] }
  draft.unsaved.push(move)
  @drafts.retain(it => it.village != village)
  @drafts.push(draft)
}

// Whether another tab has since saved at this village. A season that's gone from the save, as it is
// when storage is cleared to make room, hasn't been overtaken.
fn Draft.is_overtaken(self, journal: Journal) -> Bool {
  now = journal.moves_at(@village)
  not now.is_empty() and now != @saved
}

// Gives the villages whose moves were dropped.
pub fn Backlog.drop_overtaken(edit self, journal: Journal) -> List<VillageNumber> {
  // Moves are only dropped where the save has changed, and never in silence.
  claim every draft in old @drafts { @drafts.has(draft) or result.has(draft.village) }
  claim every draft in old @drafts {
    if journal.moves_at(draft.village) == draft.saved { @drafts.has(draft) }
  }

  claim every draft in @drafts { (old @drafts).has(draft) and not draft.is_overtaken(journal) }

  dropped = @drafts.filter(draft => draft.is_overtaken(journal))
  @drafts.retain(draft => not draft.is_overtaken(journal))
  dropped.map(draft => draft.village)
}

// The journal as this tab shows it, and would save it. The claims leave out published seasons,
// since the oldest of those may be forgotten.
pub fn Backlog.added_to(self, take journal: Journal) -> Journal {
  // What's saved at other villages stays.
  claim every village: VillageNumber {
    (old journal.moves_at(village)).has(:publish)
      or @drafts.any(draft => draft.village == village)
      or result.moves_at(village) == old journal.moves_at(village)
  }

  // A season that another tab has changed stands. Any other gets all of this tab's moves.
  claim every draft in @drafts {
    before = old journal.moves_at(draft.village)
    after = if before.is_empty() or before == draft.saved {
      draft.saved + draft.unsaved
    } else {
      before
    }

    after.has(:publish) or result.moves_at(draft.village) == after
  }

  for draft in @drafts {
    if draft.is_overtaken(journal) { continue }
    is_gone = journal.moves_at(draft.village).is_empty()
    journal.record(draft.village, if is_gone { draft.saved + draft.unsaved } else { draft.unsaved })
  }

  journal
}
