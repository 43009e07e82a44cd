// Moving between villages, and passing one on to a friend.
import browser
import icons { Icon }
import router
import widgets/menus
import widgets/toasts
import ../game
import ../rules/journal { Entry }
import ../rules/score { top_score }
import ../rules/season { replay }
import ../rules/village { Kind, Village, kind_of, village_label }

pub view VillageMenu() {
  live others = game.journal.entries.filter(entry => entry.village != game.number)

  <menus.Menu class="small" aria-label="{village_label(game.number)}, and other villages">
    view label() {
      <Icon name={icons.map_pin}/>{village_label(game.number)}<Icon name={icons.chevron_down}/>
    }
    for kind in Kind.all {
      <menus.MenuItem on.click={go_to_new_village(kind)}>
        <Icon name={icons.shovel}/>"New {kind.name} village"
      </menus.MenuItem>
    }
    <menus.MenuItem on.click={copy_link()}>
      <Icon name={icons.link}/>"Copy a link to {game.name}"
    </menus.MenuItem>
    if not @others.is_empty() { <hr/> }
    for entry in @others {
      <menus.MenuLink href="?village={entry.village}">
        {village_label(entry.village)} <small class="muted end">" {progress(entry)}"</small>
      </menus.MenuLink>
    }
  </menus.Menu>
}

// What's offered once a season is over.
pub view Onward() {
  for kind in Kind.all {
    <button class.primary={kind == kind_of(game.number)} on.click={go_to_new_village(kind)}>
      <Icon name={icons.shovel}/>"Dig a new {kind.name} village"
    </button>
  }
  <button on.click={copy_link()}>
    <Icon name={icons.link}/>"Challenge a friend to {game.name}"
  </button>
}

fn progress(entry: Entry) -> Text {
  season = replay(Village(entry.village), entry.moves)
  village = season.revealed() else return "{season.days_left().with_noun("day", "days")} left"
  "{score.points(season.notebook.arrangement, village)} of {top_score} right"
}

fn go_to_new_village(kind: Kind) {
  choices = game.journal.villages_to_try(game.number, kind)
  router.push("?village={choices[Random.below(choices.size)]}")
}

action copy_link() {
  skip if running

  if await Clipboard.write("{window.origin}{router.url}") {
    toasts.show("Link copied. It opens the same twelve pits, undug.", kind: :success)
  } else {
    toasts.show(
      "This browser wouldn't copy the link. It's the one in the address bar.",
      kind: :warning,
    )
  }
}
