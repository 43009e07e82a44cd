// The digging hint.
import icons { Icon }
import ../game
import ../rules/hint { Confidence, confidence }
import ./digging

table wording(confidence: Confidence) -> Str {
  :coin_toss => "a coin toss"
  :shaky     => "shaky"
  :likely    => "nearly settled"
  :clear     => "there to be read"
}

pub view Advice() {
  live target = game.hint.pit_to_dig(game.notebook)

  <section class="sheet advice" aria-label="Digging hint">
    <h2><span class="doubt-mark" aria-hidden="true">"?"</span>"Least certain"</h2>
    <div class="advice-row">
      <p id="hint">
        <strong>"{game.hint.upper.title} and {game.hint.lower.title}."</strong>
        " On these finds, their order is {wording(confidence(game.hint.certainty))}."
      </p>
      <button
        class="small"
        aria-label="Take the hint and dig {@target.title}"
        disabled={not game.season.can_dig(@target)}
        on.click={digging.dig(@target)}
      >
        <Icon name={icons.shovel}/>"Dig {@target.title}"
      </button>
    </div>
  </section>
}
