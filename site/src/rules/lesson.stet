// Works out whether a mistake came from the direction, the mixed pit, the arranging, an ignored
// test or the luck of the samples.
import ./arrangement { all_but }
import ./grade { outcome }
import ./notebook { Notebook }
import ./pit { Pit }
import ./score { clean_pits, points, points_if_flipped }
import ./season { Season }
import ./swell { smoothness }
import ./verdict { Verdict }
import ./village { Village }

pub type Lesson = flawless | flip | mixed_pit | missed_clues | ignored_test(Verdict) | small_samples

// Both tested pits are in the order, and the older is above the younger.
spec fn is_ignored(verdict: Verdict?, order: [Pit]) -> Bool {
  tested = verdict else return false
  any lower in 0..order.size {
    order[lower] == tested.younger and order[..lower].has(tested.older)
  }
}

// What the true order of the clean pits would have shown, on the same finds.
pub fn true_smoothness(notebook: Notebook, village: Village) -> Int {
  smoothness(notebook, clean_pits(village.true_order(), village))
}

pub fn lessons(season: Season, village: Village) -> List<Lesson> {
  spec published = season.notebook.arrangement
  spec has_ignored = is_ignored(season.verdict, published.order)
  spec is_better_flipped = points_if_flipped(published, village) > points(published, village)
  spec is_smooth_enough =
    smoothness(season.notebook, published.order) >= true_smoothness(season.notebook, village)

  // The samples are never blamed for what the player could have put right.
  claim if result.has(:small_samples) {
    not has_ignored and not is_better_flipped and is_smooth_enough
  }

  // Where no other lesson applies, the player is told just what they missed, if anything.
  claim if outcome(published, village) is :close | :fair | :muddled and is_smooth_enough {
    match season.verdict {
      some(verdict) if has_ignored => result
        == (if is_better_flipped {
          [:ignored_test(verdict), :flip]
        } else {
          [:ignored_test(verdict)]
        })
      else => result == [if is_better_flipped { Lesson.flip } else { :small_samples }]
    }
  }

  notebook = season.notebook
  arrangement = notebook.arrangement
  match outcome(arrangement, village) {
    :flawless => return [:flawless]
    :upside_down => return [:flip]
    :slipped_past => return [:mixed_pit]
    :close | :fair | :muddled => {}
  }

  if true_smoothness(notebook, village) > smoothness(notebook, arrangement.order) {
    return [:missed_clues]
  }

  proof disagreeing_is_ignoring(season)
  var missed = List<Lesson>()
  if season.verdict is some(verdict) and verdict.agreement(arrangement) == :disagrees {
    missed.push(:ignored_test(verdict))
  }

  if points_if_flipped(arrangement, village) > points(arrangement, village) { missed.push(:flip) }
  if missed.is_empty() { [:small_samples] } else { missed }
}

proof fn disagreeing_is_ignoring(season: Season) {
  spec arrangement = season.notebook.arrangement
  claim is_ignored(season.verdict, arrangement.order)
    == (season.verdict is some(verdict) and verdict.agreement(arrangement) == :disagrees)

  permutation_distinct(arrangement.order, all_but(arrangement.aside), pit => pit)
  prove every pit: Pit { arrangement.order.has(pit) == (pit != arrangement.aside) }
}
