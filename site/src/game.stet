// The state of the page. The season is always worked out afresh from the moves that were made.
import ./address
import ./notices
import ./rules/hint { least_certain }
import ./rules/season { Move, replay }
import ./rules/village { Village, VillageNumber, village_name }
import ./saving

const first_village = 1

live save = saving.save(on.drop: notices.raise(:dropped_moves(value)))
pub live journal = @save.journal

live last_worked_on: VillageNumber = @journal.entries.first()?.village else first_village
live here = address.named_village(@last_worked_on, on.bad_link: notices.raise(:bad_link))
pub live number = @here.number
pub live name = village_name(@number)

// This is private, and app.stet claims that no view of the dig can invent a village for itself.
fn hidden_village(of: VillageNumber) -> Village { Village(of) }

live village = hidden_village(@number)
pub live season = replay(@village, @journal.moves_at(@number))
pub live notebook = @season.notebook
pub live arrangement = @notebook.arrangement
pub live hint = least_certain(@notebook)

pub fn play(move: Move) { @save.record(@number, move) }

task report_damage {
  run while @save.is_damaged

  notices.raise(:unread_save)
}
