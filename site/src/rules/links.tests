// A link holds only a village's number, and a save only its moves. These tests pin what those have
// meant since the game was first released. If one fails, the change has given players' saves and
// links other villages or other fragments, so mend the change and leave the values here alone.
import codec
import sha256
import ./history { last_decade }
import ./pit { Pit }
import ./season { Move, replay }
import ./style { Style }
import ./village { Village, VillageNumber, village_name }

// All of a pit's fragments, in the order that they come up.
fn dug_out(village: Village, pit: Pit) -> List<Style> {
  replay(village, List.filled(16, Move.dig(pit))).notebook.finds[Int(pit)]
}

// Everything that a number decides. It goes by names, so that a reordered table shows too.
fn description(number: VillageNumber) -> Text {
  village = Village(number)
  var text = "{village_name(number)}, founded in {village.founded_bc} BC\n"
  for style in Style.all {
    jars = List.filled_by(last_decade + 1, decade => "{village.history.popularity(style, decade)}")
    text.add("{style.name}, peaking in {village.history.peak(style)}: {jars.join(" ")}\n")
  }

  for pit in Pit.all {
    fragments = dug_out(village, pit).map(style => style.name)
    text.add("{pit.name}, filled in {village.date(pit)}: {fragments.join(" ")}\n")
  }

  if village.mixing is some(mixing) {
    text.add("{mixing.pit.name} is mixed with {mixing.earlier}\n")
  }

  text
}

fn fingerprint(numbers: [VillageNumber]) -> Text {
  codec.hex(sha256.sha256(numbers.map(description).join(""))[..8])
}

test "the last village has the same history, pits and fragments as ever" {
  village = Village(99_999)
  expect village_name(99_999) == "Reedcombe" and village.founded_bc == 2600
  expect village.history.succession() == [:ringed, :dotted, :cord, :zigzag, :wave, :lattice, :comb]
  expect Pit.all.map(pit => Int(village.date(pit)))
    == [48, 41, 53, 13, 16, 37, 33, 27, 2, 7, 57, 22]
  expect village.inventory(:elm) == [3, 45, 43, 0, 0, 9, 0]
  expect dug_out(village, :elm)[..10]
    == [:dotted, :cord, :dotted, :cord, :dotted, :cord, :cord, :ringed, :dotted, :cord]
}

test "villages across the whole range are the same down to their last fragment" {
  set_time_limit(120s)
  expect fingerprint([1]) == "269a5f820b3fbcaa"
  expect fingerprint([2]) == "cd0b228207f1be38"
  expect fingerprint([99_999]) == "1cf53792a874aaf2"
  expect fingerprint(List.filled_by(100, index => VillageNumber(3 + 1009 * index)))
    == "f9c473d160141584"
}

test "so are disturbed villages, since their own first release" {
  set_time_limit(120s)
  expect fingerprint([100_001]) == "92ab1c7b029a5e76"
  expect fingerprint([199_999]) == "17aae327b416bd69"
  expect fingerprint(List.filled_by(100, index => VillageNumber(100_003 + 1009 * index)))
    == "3cd3ad299987fad5"
}
