// The state of the page. The season is always worked out afresh from the moves that were made.
import widgets/dialog
import ./rules/hint { least_certain }
import ./rules/pit { Pit }
import ./rules/season { Move, replay, test_days }
import ./rules/village { Village }

var moves: List<Move> = []

live village = Village(1)
pub live season = replay(@village, @moves)
pub live notebook = @season.notebook
pub live hint = least_certain(@notebook)

pub fn play(move: Move) { @moves.push(move) }

pub action dig(pit: Pit) {
  skip if running

  if @season.is_last_chance_to_date() and not await gives_up_test() { return }
  play(:dig(pit))
}

fn gives_up_test() -> Bool {
  await dialog.confirm(
    "Give up the dating test?",
    detail: "It needs your last {test_days} days. Without it, you'll have to guess which end of your order is the older.",
    accept: "Dig anyway",
    decline: "Save the days",
  )
}
