// The days that are left, and what the latest one turned up.
import ../game
import ../rules/season { finds_a_day, season_days, test_days }
import ./pottery { Sherd }
import ./tally { tally }

type Day = dug | tested | free | kept_for_test

fn day_kind(day: Int) -> Day {
  season = game.season
  if day < season.days_dug { return :dug }
  if day < season_days - season.days_left() { return :tested }
  if season.can_date() and day >= season_days - test_days { :kept_for_test } else { :free }
}

pub view Diary() {
  <section class="sheet diary" aria-label="The season"><Days/><Sieve/></section>
}

view Days() {
  <h2 id="days-left">"{game.season.days_left().with_noun("day", "days")} left"</h2>
  <div class="days" aria-hidden="true">
    for day in 0..season_days { <span class="day {day_kind(day).name}"></span> }
  </div>
}

view Sieve() {
  live finds = game.season.latest_finds()

  <div class="sieve" key={game.season.days_dug}>
    for index, style in @finds key index {
      <span class="sherd" style.animation-delay="{index * 60}ms">
        <Sherd style={style} number={game.season.days_dug * finds_a_day + index}/>
      </span>
    }
    if @finds.is_empty() { <span class="empty-sieve">"The sieve is empty"</span> }
  </div>
  <p id="latest-finds" role="status">
    if game.season.last_dug is some(pit) {
      <strong>"{pit.title}:"</strong> " {tally(@finds)}"
    } else {
      "A day at a pit brings up {finds_a_day} more fragments."
    }
  </p>
}
