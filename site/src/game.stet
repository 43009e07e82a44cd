// The state of the page. The season is always worked out afresh from the moves that were made.
import ./rules/season { Move, replay }
import ./rules/village { Village }

var moves: List<Move> = []

live village = Village(1)
pub live season = replay(@village, @moves)
pub live notebook = @season.notebook

pub fn play(move: Move) { @moves.push(move) }
