// The state of the page. The season is always worked out afresh from the moves that were made.
import router
import widgets/dialog
import ./rules/hint { least_certain }
import ./rules/pit { Pit }
import ./rules/season { Move, replay, test_days }
import ./rules/village { Village, VillageNumber, village_name }
import ./saving

const first_village = 1

live save = saving.save(on.drop: @notices[:dropped_moves(value)] = @number)
pub live journal = @save.journal

live linked_number = VillageNumber.of(router.query("village")?.to_int() else 0)

pub live number: VillageNumber =
  @linked_number else @journal.entries.first()?.village else first_village

pub live name = village_name(@number)

// This is private, and app.stet claims that no view of the dig can invent a village for itself.
fn hidden_village(of: VillageNumber) -> Village { Village(of) }

live village = hidden_village(@number)
pub live season = replay(@village, @journal.moves_at(@number))
pub live notebook = @season.notebook
pub live hint = least_certain(@notebook)

pub type Notice = bad_link | unread_save | dropped_moves(VillageNumber)

// Each notice that's showing, and the village at which it came up.
pub var notices = Map<Notice, VillageNumber>()

// With the village in its address, a tab stays put when another tab moves on to a new one.
task name_village_in_address {
  run while @linked_number is none

  if router.query("village") is not none { @notices[:bad_link] = @number }
  router.replace("?village={@number}")
}

task report_damage {
  run while @save.is_damaged

  @notices[:unread_save] = @number
}

task leave_notices_behind {
  restart on @number

  @notices.retain((_, at) => at == @number)
}

pub fn dismiss(notice: Notice) { _ = @notices.swap_remove(notice) }

pub fn play(move: Move) { @save.record(@number, move) }

pub action dig(pit: Pit) {
  skip if running

  if @season.is_last_chance_to_date() and not await gives_up_test() { return }
  play(:dig(pit))
}

fn gives_up_test() -> Bool {
  await dialog.confirm(
    "Give up the dating test?",
    detail: "It needs your last {test_days} days. Without it, you'll have to guess which end of your order is the older.",
    accept: "Dig anyway",
    decline: "Save the days",
  )
}
