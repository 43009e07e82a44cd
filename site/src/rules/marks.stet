// The pits that the reveal marks.
import ./pit { Pit }
import ./score { clean_pits }
import ./village { Village }

pub type Mark = misplaced | mixed

// The mixed pit is marked as that, even if it's aside, and never as one to move.
pub fn marks(order: [Pit], village: Village) -> Map<Pit, Mark> {
  var marked = Map.of(misplaced(clean_pits(order, village), village), pit => (pit, Mark.misplaced))
  if village.mixing is some(mixing) { marked[mixing.pit] = :mixed }
  marked
}

// Every pit that's in a smallest set that could be moved to put the order right. A pit is in one
// just when as many pits can stay put without it.
fn misplaced(order: [Pit], village: Village) -> List<Pit> {
  most = most_that_can_stay(order, village)
  order.filter(pit => most_that_can_stay(order.filter(other => other != pit), village) == most)
}

// The size of the largest set of pits that are already in order among themselves.
fn most_that_can_stay(order: [Pit], village: Village) -> Int {
  var most = 0, most_ending_at = List<Int>()
  for row, pit in order {
    var staying = 1
    for above in 0..row {
      if village.date(order[above]) > village.date(pit) {
        staying = max(staying, most_ending_at[above] + 1)
      }
    }

    most_ending_at.push(staying)
    most = max(most, staying)
  }

  most
}
