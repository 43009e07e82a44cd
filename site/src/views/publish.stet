// The way to end a season.
import icons { Icon }
import widgets/dialog
import ../game

pub view Publish() {
  <button class="primary" on.click={publish()}>
    <Icon name={icons.scroll_text}/>"Publish and see the truth"
  </button>
}

action publish() {
  skip if running

  var detail = loose_end() else "You won't be able to change it afterward."
  if game.season.is_disturbed() and game.arrangement.aside is none {
    detail = "One pit is mixed, but no pit is aside. {detail}"
  }

  is_sure = await dialog.confirm(
    "Publish this order?",
    detail: detail,
    accept: "Publish",
    decline: "Keep working",
  )
  if not is_sure { return }

  game.play(:publish)
  Window.focus("result")
  Window.scroll("html", 0, 0)
}

// Anything that the player would be sorry to have overlooked.
fn loose_end() -> Text? {
  season = game.season
  if season.verdict is some(verdict) and verdict.agreement(game.arrangement) == :disagrees {
    return "Your test found that {verdict.older.title} is older than {verdict.younger.title}, but your order has it above."
  }

  if season.can_date() {
    return "You haven't used your dating test, so your order may be upside down."
  }

  if season.days_left() > 0 {
    return "You still have {season.days_left().with_noun("day", "days")} to dig."
  }

  none
}
