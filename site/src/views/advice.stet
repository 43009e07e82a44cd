// The digging hint.
import icons { Icon }
import ../game

table verdict_on(certainty: Int) -> Str {
  0..=49    => "a coin toss"
  50..=119  => "shaky"
  120..=199 => "not quite settled"
  else      => "fairly clear"
}

pub view Advice() {
  live target = game.hint.pit_to_dig(game.notebook)

  <section class="sheet advice" aria-label="Digging hint">
    <h2><span class="doubt-mark" aria-hidden="true">"?"</span>"Least certain"</h2>
    <div class="advice-row">
      <p id="hint">
        <strong>"{game.hint.upper.title} and {game.hint.lower.title}."</strong>
        " From the fragments so far, their order is {verdict_on(game.hint.certainty)}."
      </p>
      <button
        class="small"
        aria-label="Take the hint and dig {@target.title}"
        disabled={not game.season.can_dig(@target)}
        on.click={game.dig(@target)}
      >
        <Icon name={icons.shovel}/>"Dig {@target.title}"
      </button>
    </div>
  </section>
}
