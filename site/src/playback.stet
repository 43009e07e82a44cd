// The decade that the reveal is showing, and the clock that moves it along.
import ./game
import ./rules/history { Decade, last_decade }

const decade_time = 300ms

pub var decade: Decade = 0
pub var is_playing = false

// The story starts by itself, except for someone who has asked for less motion.
task begin {
  run while game.season.is_published
  restart on game.number

  @is_playing = not Window.matches_media("(prefers-reduced-motion: reduce)")
  @decade = if @is_playing { 0 } else { last_decade }
}

task advance {
  run while @is_playing and game.season.is_published

  while @decade < last_decade {
    await sleep(decade_time)
    @decade = min(@decade + 1, last_decade)
  }

  @is_playing = false
}

pub fn play_or_pause() {
  if not @is_playing and @decade == last_decade { @decade = 0 }
  @is_playing = not @is_playing
}

pub fn go_to(chosen: Decade) {
  @is_playing = false
  @decade = chosen
}
