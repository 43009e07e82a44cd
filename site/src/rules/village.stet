// An invented village. This is the truth that the player is trying to find.
import random { Rng }
import ./disturbance { Mixing, fifty_from, is_uneven }
import ./fashion
import ./history { Decade, History, is_whole }
import ./pit { Pit, pit_count }
import ./style { Mix, Style }

pub const villages_of_a_kind = 99_999

pub table Kind | first_number: Int {
  ordinary     | 1
  disturbed    | 100_001
}

// A village's number decides everything about it, so the number is all that a link needs.
pub type VillageNumber = Int where 1 <= it <= 199_999 and it != 100_000

pub fn kind_of(number: VillageNumber) -> Kind {
  claim (result == :disturbed) == (100_001 <= number <= 199_999)

  if number < Kind.disturbed.first_number { :ordinary } else { :disturbed }
}

pub type Village {
  pub readonly number: VillageNumber,
  pub readonly history: History,
  pub readonly founded_bc: Int,
  // The decade in which each pit was filled.
  dates: List<Decade>,
  pub readonly mixing: Mixing?,
}
  claim @dates.size == pit_count
  // No two pits are the same age, so there's always one right order.
  claim every a in 0..pit_count {
    every b in 0..a { @dates[a] != @dates[b] }
  }
  claim (@mixing is not none) == (kind_of(@number) == :disturbed)
  claim if @mixing is some(mixing) {
    @dates[Int(mixing.pit)] == mixing.date and is_uneven(@dates.without(Int(mixing.pit)).sorted())
  }

pub fn Village.new(number: VillageNumber) -> Village {
  claim result.number == number
  claim never panics

  var rng = random.new(number)
  history = fashion.invent_history(edit rng)
  founded_bc = 100 * rng.between(16, 34)
  if kind_of(number) == :ordinary {
    return Village {
      number,
      history,
      founded_bc,
      dates: invent_dates(edit rng).list(),
      mixing: none,
    }
  }

  var dates = disturbance.invent_clean_dates(edit rng)
  mixing = disturbance.invent_mixing(dates, edit rng)
  spec in_time = dates
  rng.shuffle(edit dates)
  proof permutation_distinct(dates, in_time, date => date)
  proof permutation_sorted(dates.sorted(), in_time, (earlier, later) => earlier < later)
  spec clean = dates
  dates.insert(Int(mixing.pit), mixing.date)
  prove dates.without(Int(mixing.pit)) == clean
  Village { number, history, founded_bc, dates, mixing }
}

// Gives each half century one pit, and then shuffles the dates among the pits.
fn invent_dates(edit rng: Rng) -> [Decade; pit_count] {
  claim every a in 0..pit_count {
    every b in 0..a { result[a] != result[b] }
  }

  var dates: [Decade; pit_count] = [0; pit_count]
  for pit in 0..pit_count {
    invariant every a in 0..pit {
      dates[a] < 5 * pit and every b in 0..a { dates[a] != dates[b] }
    }

    dates[pit] = 5 * pit + rng.between(1, 3)
    dates.swap(pit, rng.below(pit + 1))
  }

  dates
}

pub fn Village.date(self, pit: Pit) -> Decade { @dates[Int(pit)] }

pub fn Village.year_bc(self, decade: Decade) -> Int { @founded_bc - 10 * decade }

pub fn Village.is_mixed(self, pit: Pit) -> Bool { @mixing?.pit == pit }

// A clean pit holds one fragment for each of the hundred jars that were in use when it was filled.
pub fn Village.inventory(self, pit: Pit) -> Mix {
  claim is_whole(result)
  claim every style: Style {
    if @mixing is some(mixing) and mixing.pit == pit {
      result[Int(style)]
        == fifty_from(@history, @date(pit))[Int(style)]
          + fifty_from(@history, mixing.earlier)[Int(style)]
    } else {
      result[Int(style)] == @history.popularity(style, @date(pit))
    }
  }

  if @mixing is some(mixing) and mixing.pit == pit { return mixing.inventory(@history) }
  @history.mixes[@date(pit)]
}

// As in the ground, the youngest comes first and the oldest is at the bottom.
pub fn Village.true_order(self) -> List<Pit> {
  claim is_permutation(result, Pit.all)
  claim every row in 1..result.size { @date(result[row - 1]) >= @date(result[row]) }

  Pit.all.sorted_by(pit => -@date(pit))
}

const name_starts: List<Text> = [
  "Ash", "Bram", "Cinder", "Dun", "Ember", "Fen", "Haw", "Loam", "Marl", "Ochre", "Reed", "Rush",
  "Sedge",
]

const name_ends: List<Text> = [
  "combe", "ford", "holt", "mere", "stead", "wick", "garth", "low", "thorpe", "by", "well",
]

// The two lists' sizes share no factor, so every pairing turns up.
pub fn village_name(number: VillageNumber) -> Text {
  name_starts[(number + 7) % name_starts.size] + name_ends[(number + 2) % name_ends.size]
}

// Names repeat, so it takes the number to tell two villages apart.
pub fn village_label(number: VillageNumber) -> Text { "{village_name(number)} ({number})" }
