// What the laboratory reported, and whether the player's order agrees with it.
import ./arrangement { Arrangement }
import ./pit { Pit }

pub data Verdict { older: Pit, younger: Pit }

pub type Agreement = agrees | disagrees | one_is_aside

// Whether the order has the older pit below the younger one.
pub fn Verdict.agreement(self, arrangement: Arrangement) -> Agreement {
  if not arrangement.has_rows_for(@older, @younger) { return :one_is_aside }
  if arrangement.row_of(@older) > arrangement.row_of(@younger) { :agrees } else { :disagrees }
}
