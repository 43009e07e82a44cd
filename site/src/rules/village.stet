// An invented village. This is the truth that the player is trying to find.
import random { Rng }
import ./fashion
import ./history { Decade, History, is_whole }
import ./pit { Pit, pit_count }
import ./style { Mix, Style }

pub const last_village = 99_999

// A village's number decides everything about it, so the number is all that a link needs.
pub type VillageNumber = Int where 1 <= it <= last_village

pub type Village {
  pub readonly number: VillageNumber,
  pub readonly history: History,
  pub readonly founded_bc: Int,
  // The decade in which each pit was filled.
  dates: [Decade; pit_count],
}
  // No two pits are the same age, so there's always one right order.
  claim every a in 0..pit_count {
    every b in 0..a { @dates[a] != @dates[b] }
  }

pub fn Village.new(number: VillageNumber) -> Village {
  claim never panics

  var rng = random.new(number)
  history = fashion.invent_history(edit rng)
  Village { number, history, founded_bc: 100 * rng.between(16, 34), dates: invent_dates(edit rng) }
}

// Gives each half century one pit, and then shuffles the dates among the pits.
fn invent_dates(edit rng: Rng) -> [Decade; pit_count] {
  claim every a in 0..pit_count {
    every b in 0..a { result[a] != result[b] }
  }

  var dates: [Decade; pit_count] = [0; pit_count]
  for pit in 0..pit_count {
    invariant every a in 0..pit {
      dates[a] < 5 * pit and every b in 0..a { dates[a] != dates[b] }
    }

    dates[pit] = 5 * pit + rng.between(1, 3)
    dates.swap(pit, rng.below(pit + 1))
  }

  dates
}

pub fn Village.date(self, pit: Pit) -> Decade { @dates[Int(pit)] }

pub fn Village.year_bc(self, decade: Decade) -> Int { @founded_bc - 10 * decade }

// A pit holds one fragment for each of the hundred jars that were in use when it was filled.
pub fn Village.inventory(self, pit: Pit) -> Mix {
  claim is_whole(result)
  claim every style: Style { result[Int(style)] == @history.popularity(style, @date(pit)) }

  @history.mixes[@date(pit)]
}

// As in the ground, the youngest comes first and the oldest is at the bottom.
pub fn Village.true_order(self) -> List<Pit> {
  claim is_permutation(result, Pit.all)
  claim every row in 1..result.size { @date(result[row - 1]) >= @date(result[row]) }

  Pit.all.sorted_by(pit => -@date(pit))
}

const name_starts: List<Text> = [
  "Ash", "Bram", "Cinder", "Dun", "Ember", "Fen", "Haw", "Loam", "Marl", "Ochre", "Reed", "Rush",
  "Sedge",
]

const name_ends: List<Text> = [
  "combe", "ford", "holt", "mere", "stead", "wick", "garth", "low", "thorpe", "by", "well",
]

// The two lists' sizes share no factor, so every pairing turns up.
pub fn village_name(number: VillageNumber) -> Text {
  name_starts[(number + 7) % name_starts.size] + name_ends[(number + 2) % name_ends.size]
}

// Names repeat, so it takes the number to tell two villages apart.
pub fn village_label(number: VillageNumber) -> Text { "{village_name(number)} ({number})" }
