// How well the published order did.
import ../game
import ../rules/grade { Grade, outcome }
import ../rules/lesson { Lesson, lessons, true_smoothness }
import ../rules/score { catch_points, top_score }
import ../rules/swell
import ../rules/village { Village }

table headline(grade: Grade) -> Str {
  :flawless     => "Six centuries, all in order"
  :close        => "Very nearly right"
  :fair         => "The broad story is there"
  :muddled      => "The centuries are muddled"
  :upside_down  => "History, upside down"
  :slipped_past => "The mixed pit slipped past"
}

pub view Result(village: Village) {
  live points = score.points(game.arrangement, village)
  live grade = outcome(game.arrangement, village)
  live learned = lessons(game.season, village)

  <section class="sheet result" id="result" aria-label="Result" tabindex="-1">
    <h2>{headline(@grade)}</h2>
    <p class="score">
      <strong>{@points}</strong>
      if village.mixing is none {
        " of {top_score} pairs of pits in the right order"
      } else {
        " of {top_score} points: {breakdown(village)}"
      }
    </p>
    <p id="lesson">{@learned.map(lesson => wording(lesson, village)).join(" ")}</p>
  </section>
}

fn breakdown(village: Village) -> Text {
  arrangement = game.arrangement
  pairs = "{score.right_pairs(arrangement, village)} of {score.clean_pairs(arrangement, village)}"
  "{pairs} clean pairs in the right order, and {score.bonus(arrangement, village)} for the mixed pit"
}

fn wording(lesson: Lesson, village: Village) -> Text {
  notebook = game.notebook
  yours = swell.smoothness(notebook, game.arrangement.order)
  truth = true_smoothness(notebook, village)
  match lesson {
    :flawless => "You read it all from {notebook.finds.sum(found => found.size)} of the 1,200 fragments in the ground."
    :flip => {
      flipped = score.points_if_flipped(game.arrangement, village)
      earned = if village.mixing is none { "had {flipped} right" } else { "scored {flipped}" }
      "Flipped, it would have {earned}. Pottery can't say which way time runs."
    }
    :mixed_pit => "Catching it was worth {catch_points}. Look for a pit whose styles were never common at the same time."
    :missed_clues => "Your order was {yours}% smooth. The true one would have been {truth}%, so the clues were there."
    :ignored_test(verdict) => "The test said that {verdict.older.title} is older than {verdict.younger.title}, but you published them the other way round."
    :small_samples => "Your order was {yours}% smooth, and the true one {truth}%. The samples were too small to lead you further."
  }
}
