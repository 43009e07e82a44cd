// Which headline a published order earns.
import ./arrangement { Arrangement }
import ./score { is_caught, points, right_pairs, top_score }
import ./village { Village }

pub type Grade = upside_down | slipped_past | flawless | close | fair | muddled

// Which way up an order is goes by its pairs alone, whatever became of a mixed pit.
table grade(pairs_right: Int, has_missed_mixed_pit: Bool, points_lost: Int) -> Grade {
  0..=12 | _    | _      => :upside_down
  _      | true | _      => :slipped_past
  _      | _    | 0      => :flawless
  _      | _    | 1..=3  => :close
  _      | _    | 4..=12 => :fair
  _      | _    | _      => :muddled
}

pub fn outcome(arrangement: Arrangement, village: Village) -> Grade {
  spec right = right_pairs(arrangement, village)
  spec scored = points(arrangement, village)
  spec has_slipped = village.mixing is not none and not is_caught(arrangement, village)
  claim (result == :upside_down) == (right <= 12)
  claim (result == :slipped_past) == (right > 12 and has_slipped)
  claim if right > 12 and not has_slipped {
    (result == :flawless) == (scored == 66)
      and (result == :close) == (63 <= scored <= 65)
      and (result == :fair) == (54 <= scored <= 62)
  }

  grade(
    right_pairs(arrangement, village),
    village.mixing is not none and not is_caught(arrangement, village),
    top_score - points(arrangement, village),
  )
}
