// What the page couldn't read or keep. These may stay for a whole season, so they're not toasts,
// which would cover the diary on a phone.
import icons { Icon }
import ../game
import ../notices { Notice }
import ../rules/village { village_label }

fn wording(notice: Notice) -> Text {
  match notice {
    :bad_link => "That link names no village, so this is {village_label(game.number)}."
    :unread_save => "Some of your saved work couldn't be read."
    :dropped_moves(village) => "Another tab saved at {village_label(village)}, so the moves that this tab couldn't save there were dropped."
  }
}

fn id_of(notice: Notice) -> HtmlName {
  match notice {
    :bad_link => "notice-bad_link"
    :unread_save => "notice-unread_save"
    :dropped_moves(village) => "notice-dropped-{village}"
  }
}

pub view Notices() {
  <div class="notices" tabindex="-1">
    for notice in notices.showing.keys() key id_of(notice) {
      <div class="alert warning" role="alert">
        <p id={id_of(notice)}>{wording(notice)}</p>
        <button
          class="small ghost icon"
          aria-label="Dismiss"
          aria-describedby={id_of(notice)}
          on.click={notices.dismiss(notice)}
        >
          <Icon name={icons.x}/>
        </button>
      </div>
    }
  </div>
}
