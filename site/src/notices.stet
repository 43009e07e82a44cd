// What the page has to tell the player, until they dismiss it or go to another village.
import ./game
import ./rules/village { VillageNumber }

pub type Notice = bad_link | unread_save | dropped_moves(VillageNumber)

// Each notice that's showing, and the village at which it came up.
pub var showing = Map<Notice, VillageNumber>()

pub fn raise(notice: Notice) { @showing[notice] = game.number }

pub fn dismiss(notice: Notice) { _ = @showing.swap_remove(notice) }

task leave_behind {
  restart on game.number

  @showing.retain((_, at) => at == game.number)
}
