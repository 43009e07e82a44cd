// What the page couldn't read. These may stay for a whole season, so they're not toasts, which
// would cover the diary on a phone.
import icons { Icon }
import ../game { Notice }
import ../rules/village { village_label }

fn wording(notice: Notice) -> Text {
  match notice {
    :bad_link => "That link names no village, so this is {village_label(game.number)}."
    :unread_save => "Some of your saved work couldn't be read."
  }
}

pub view Notices() {
  <div class="notices" tabindex="-1">
    for notice in game.notices.keys() {
      <div class="alert warning" role="alert">
        <p id="notice-{notice.name}">{wording(notice)}</p>
        <button
          class="small ghost icon"
          aria-label="Dismiss"
          aria-describedby="notice-{notice.name}"
          on.click={game.dismiss(notice)}
        >
          <Icon name={icons.x}/>
        </button>
      </div>
    }
  </div>
}
