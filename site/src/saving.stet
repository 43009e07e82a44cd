// Keeps the journal in the browser's storage, which other tabs share, and which may be full.
import storage
import ./rules/backlog { Backlog }
import ./rules/journal { Journal }
import ./rules/save_text { read_save }
import ./rules/season { Move }
import ./rules/village { VillageNumber }

const key = "journal"

// `on.drop` names a village whose unsaved moves were dropped, because another tab saved there
// first.
pub helper save(on.drop: VillageNumber) {
  // The slot also warns when a write fails, and puts a damaged text aside before writing over it.
  live slot = storage.slot(key, Journal {}, from_text: read_save)

  // What the browser holds, and the moves that this tab couldn't add to it.
  var stored = @slot.value
  var backlog = Backlog()

  pub live journal = @backlog.added_to(@stored)
  pub live is_damaged = @slot.is_unreadable or @stored.is_damaged

  // Nothing reads this. Declaring it is what makes this tab hear the others' saves.
  live _listener = storage.watch(key, on.outside_change: catch_up())

  pub fn record(village: VillageNumber, move: Move) {
    // A tab that was frozen may not have heard of the latest save.
    catch_up()
    @backlog.add(@stored, village, move)
    @slot.set(@journal)
    if @slot.has_failed { return }
    @stored = @journal
    @backlog = Backlog()
  }

  fn catch_up() {
    @stored = read_storage()
    for village in @backlog.drop_overtaken(@stored) { on.drop(village) }
  }

  // After a failed write, and until one succeeds, the slot holds what it couldn't write and won't
  // read again. Otherwise it's the quicker way, since it only decodes a text that has changed.
  fn read_storage() -> Journal {
    if not @slot.has_failed {
      @slot.read_again()
      return @slot.value
    }

    text = Storage.get(:local, key) else return Journal {}
    read_save(text) else Journal { is_damaged: true }
  }
}
