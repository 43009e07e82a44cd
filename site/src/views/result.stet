// How well the published order did.
import ../game
import ../rules/score { Grade, pair_count }
import ../rules/swell
import ../rules/village { Village }

table headline(grade: Grade) -> Str {
  :flawless    => "Six centuries, all in order"
  :close       => "Very nearly right"
  :fair        => "The broad story is there"
  :muddled     => "The centuries are muddled"
  :upside_down => "History, upside down"
}

pub view Result(village: Village) {
  live right = score.right_pairs(game.notebook, village)
  live wrong = score.wrong_pairs(game.notebook.order, village)

  <section class="sheet result" id="result" aria-label="Result" tabindex="-1">
    <h2>{headline(score.grade(@wrong))}</h2>
    <p class="score">
      <strong>{@right}</strong> " of {pair_count} pairs of pits in the right order"
    </p>
    <p id="lesson">{lesson(village, @wrong)}</p>
  </section>
}

// Says whether a mistake came from the direction, the arranging or the luck of the samples.
fn lesson(village: Village, wrong: Int) -> Text {
  notebook = game.notebook
  yours = swell.smoothness(notebook, notebook.order)
  truth = swell.smoothness(notebook, village.true_order())
  if wrong == 0 {
    "You read it all from {notebook.finds.sum(found => found.size)} of the 1,200 fragments in the ground."
  } else if score.grade(wrong) == :upside_down {
    "Flipped, it would have had {wrong} right. Pottery can't say which way time runs."
  } else if truth > yours {
    "Your order was {yours}% smooth. The true one would have been {truth}%, so the clues were there."
  } else {
    "Your order was {yours}% smooth, and the true one {truth}%. The samples were too small to lead you further."
  }
}
