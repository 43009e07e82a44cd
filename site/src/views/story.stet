// The reveal's controls, and the fashions of the decade that they're at.
import icons { Icon }
import ../playback
import ../rules/chronicle
import ../rules/history { History, last_decade }
import ../rules/style { Style }
import ../rules/village { Village }
import ./pottery { Jar }

pub view Timeline(village: Village) {
  live year = "{village.year_bc(playback.decade)} BC"

  <div class="timeline">
    <button class="small" on.click={playback.play_or_pause()}>
      if playback.is_playing {
        <Icon name={icons.pause}/>"Pause"
      } else if playback.decade == last_decade {
        <Icon name={icons.rotate_ccw}/>"Replay"
      } else {
        <Icon name={icons.play}/>"Play"
      }
    </button>
    <input
      type="range"
      aria-label="Year"
      aria-valuetext={@year}
      min="0"
      max={last_decade}
      value={playback.decade}
      on.input={playback.go_to(value)}
    />
    <strong id="year">{@year}</strong>
  </div>
}

pub view Fashions(village: Village) {
  live trends = chronicle.trends(village.history, playback.decade)

  <section class="sheet" aria-label="Fashions">
    <h2>"The fashion in {village.year_bc(playback.decade)} BC"</h2>
    <div class="trends">
      <Trend label="Going out" style={@trends.fading} past={village.history}/>
      <Trend label="All the rage" style={@trends.favorite} past={village.history}/>
      <Trend label="Coming in" style={@trends.rising} past={village.history}/>
    </div>
    <p class="gossip">"“{gossip(village.history.succession(), @trends.favorite)}”"</p>
  </section>
}

view Trend(label: Str, style: Style?, past: History) {
  <div class="trend">
    if style is some(shown) {
      percent = past.popularity(shown, playback.decade)
      <div class="stand">
        <div class="model" key={shown} style.height="{min(35 + percent, 100)}%">
          <Jar style={shown}/>
        </div>
      </div>
      <small>{label}</small>
      <strong>"{shown.title} {percent}%"</strong>
    }
  </div>
}

// What the villagers say while each style in turn is the favorite.
fn gossip(succession: [Style], favorite: Style) -> Text {
  turn = succession.find(favorite) else panic("every style has a turn")
  now = favorite.title
  before = succession[max(turn - 1, 0)].title
  match turn {
    0 => "We brought {now} jars over the hills with us. What else would a jar look like?"
    1 => "{before} was all very well for the founders."
    2 => "You can't serve guests from a {before} jar. Not these days."
    3 => "My daughter won't coil anything but {now}."
    4 => "{before}? My grandmother kept eels in one of those."
    5 => "They've had {now} jars downriver for years, you know."
    else => "{now} will never go out of fashion."
  }
}
