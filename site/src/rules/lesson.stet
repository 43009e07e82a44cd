// Works out whether a mistake came from the direction, the mixed pit, the arranging, an ignored
// test or the luck of the samples.
import ./notebook { Notebook }
import ./pit { Pit }
import ./score { counted, outcome, points, points_if_flipped }
import ./season { Verdict }
import ./swell { smoothness }
import ./village { Village }

pub type Lesson = flawless | flip | mixed_pit | missed_clues | small_samples

// Both tested pits are in the order, and the older is above the younger.
spec fn is_ignored(verdict: Verdict?, order: [Pit]) -> Bool {
  tested = verdict else return false
  any lower in 0..order.size {
    order[lower] == tested.younger and order[..lower].has(tested.older)
  }
}

// What the true order of the clean pits would have shown, on the same finds.
pub fn true_smoothness(notebook: Notebook, village: Village) -> Int {
  smoothness(notebook, counted(village.true_order(), village))
}

pub fn lessons(notebook: Notebook, verdict: Verdict?, village: Village) -> List<Lesson> {
  // The samples are never blamed for what the player could have put right.
  claim if result.has(:small_samples) {
    not is_ignored(verdict, notebook.order)
      and points_if_flipped(notebook, village) <= points(notebook, village)
      and true_smoothness(notebook, village) <= smoothness(notebook, notebook.order)
  }

  match outcome(notebook, village) {
    :flawless => [:flawless]
    :upside_down => [:flip]
    :slipped_past => [:mixed_pit]
    _ if true_smoothness(notebook, village) > smoothness(notebook, notebook.order) => [
      :missed_clues,
    ]
    else => [:small_samples]
  }
}
