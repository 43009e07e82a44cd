import ./season { Move }

// There are few, so that a save often lists one twice.
type FewVillages = Int where 1 <= it <= 4

// Each of these spoils a list of moves. From the stray comma on, the save isn't even JSON.
const damages: List<Text> = [
  `{"dig":"oak"}`, `{"place":["elm",12]}`, `"dance"`, `null`,
  `,`, `{"dig":"el`, `{"dig":"elm"}}`, `{{`, `"`, `[`, `é`,
]

fn save_of(records: [Text]) -> Text { `{"entries":[` + records.join(",") + "]}" }

test "each village opens from its first readable record, whatever the others hold" (
  records: List<(FewVillages, List<Move>, u8?)>,
) {
  var texts = List<Text>(), readable = Map<Int, Entry>()
  for (village, moves, damage) in records {
    text = json.encode(Entry { village, moves })
    if damage is some(kind) {
      spoiled = damages[Int(kind) % damages.size] + (if moves.is_empty() { "" } else { "," })
      texts.push(text.replace(`"moves":[`, `"moves":[` + spoiled))
    } else {
      texts.push(text)
      if not readable.has(village) { readable[village] = Entry { village, moves } }
    }
  }

  journal = read_save(save_of(texts)) else Journal { is_damaged: true }
  expect journal.entries == readable.values()
  expect journal.is_damaged == records.any(record => record.2 is not none)
}

test "no slip in one village's moves costs the villages on either side" {
  (before, after) =
    (Entry { village: 1, moves: [:dig(:elm)] }, Entry { village: 3, moves: [:flip] })
  moves = `[{"dig":"fox"},{"place":["kite",11]},"flip"]`
  for at in 0..moves.size {
    for slip in ["", "x", ",", ":", `"`, `\`, "[", "]", `{`, "}"] {
      record = `{"village":2,"moves":` + moves[..at] + slip + moves[at + 1..] + "}"
      journal = read_save(save_of([json.encode(before), record, json.encode(after)]))
        else Journal {}
      expect journal.entries.filter(entry => entry.village != 2) == [before, after]
    }
  }
}

test "a save that's cut short keeps the villages before the cut" {
  entries: List<Entry> = [
    Entry { village: 1, moves: [:dig(:elm)] },
    Entry { village: 2, moves: [:flip, :dig(:fox)] },
  ]
  save = json.encode(Journal { entries })
  for size in 0..=save.size {
    expect (read_save(save[..size]) else Journal {}).entries
      == entries.filter(entry => save[..size].contains(json.encode(entry)))
  }
}

test "a move that looks like another village's record isn't taken for one" {
  save =
    save_of([`{"village":2,"moves":[{"village":1,"moves":[]}]}`, `{"village":1,"moves":["flip"]}`])
  expect (read_save(save) else Journal {}).entries == [Entry { village: 1, moves: [:flip] }]
}

const two_entries: List<Entry> = [
  Entry { village: 2, moves: [:dig(:elm)] },
  Entry { village: 1, moves: [:dig(:elm), :flip] },
]

test "no slip in the text around the records costs one, or goes unreported" {
  records = two_entries.map(entry => json.encode(entry))
  save = save_of(records)
  frame = `{"entries":[A,B]}`
  for at in 0..frame.size {
    if frame[at] is 'A' | 'B' { continue }
    for slip in ["", "x", ",", ":", `"`, `\`, "[", "]", `{`, "}"] {
      for rest in [frame[at..], frame[at + 1..]] {
        text = (frame[..at] + slip + rest).replace("A", records[0]).replace("B", records[1])
        expect read_save(text) == Journal { entries: two_entries, is_damaged: text != save }
      }
    }
  }
}

// Each of these goes round a list of values, where the X is. They're all JSON but the last two.
const wrappings: List<Text> = [
  `{"entries":[X]}`,
  `{"entrier":[X]}`,
  `[X]`,
  `{"entries":[],"lost":[X]}`,
  `{"entries":null,"":[X]}`,
  `{"village":4,"moves":[X]}`,
  `{"entries":[{"village":4,"moves":[],"lost":[X]}]}`,
  `{X`,
  `"X]}`,
]

test "a whole record is rescued whatever it's wrapped in" (
  first: List<u8>,
  second: List<u8>,
  both: List<u8>,
) {
  records = [
    wrapped(json.encode(two_entries[0]), first),
    wrapped(json.encode(two_entries[1]), second),
  ]
  text = wrapped(records.join(","), both)
  journal = read_save(text) else Journal {}
  expect two_entries.all(entry => journal.entries.has(entry))
  expect journal.is_damaged == (text != json.encode(Journal { entries: two_entries }))
}

fn wrapped(text: Str, layers: [u8]) -> Text {
  var outer = text.text()
  for layer in layers {
    outer = wrappings[Int(layer) % wrappings.size].replace("X", outer)
  }

  outer
}

test "a save with no list of records is damaged, though it has nothing to rescue" {
  for text in [`{}`, `{"entries":null}`, `{"entrier":[]}`, `{"entries":{}}`, `[]`, `null`, ""] {
    expect read_save(text) is none
  }
}

test "a save that's only spaced out, or has a field that holds no record, isn't damaged" {
  for text in [
    ` { "entries": [ { "moves": ["flip"], "village": 1 } ] }`,
    `{"entries":[{"village":1,"moves":["flip"],"at":{}}],"version":2}`,
  ] {
    expect read_save(text) == Journal { entries: [Entry { village: 1, moves: [:flip] }] }
  }
}
