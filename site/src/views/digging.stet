// What each of the buttons that dig does. It asks before the test's days are dug away.
import widgets/dialog
import ../game
import ../rules/pit { Pit }
import ../rules/season { test_days }

pub action dig(pit: Pit) {
  skip if running

  if game.season.is_last_chance_to_date() and not await gives_up_test() { return }
  game.play(:dig(pit))
}

fn gives_up_test() -> Bool {
  await dialog.confirm(
    "Give up the dating test?",
    detail: "It needs your last {test_days} days. Without it, you'll have to guess which end of your order is the older.",
    accept: "Dig anyway",
    decline: "Save the days",
  )
}
