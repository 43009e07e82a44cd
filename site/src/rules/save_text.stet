// Reads the journal back from the text that the browser kept, which may have been damaged.
import json { Json, RawJson }
import ./journal { Entry, Journal, lists_each_once }
import ./village { VillageNumber }

// A village's first readable record counts. It's none if the save is damaged and has no such
// record.
pub fn read_save(text: Str) -> Journal? {
  claim if result is some(journal) { lists_each_once(journal) }

  found = as_written(text) else try searched(text)
  var firsts = Map<VillageNumber, Entry>()
  for entry in found.entries {
    if not firsts.has(entry.village) { firsts[entry.village] = entry }
  }

  Journal { entries: firsts.values(), is_damaged: found.is_damaged }
}

// A save that's just as the page writes it has no room to hide a record, so it needs no search.
fn as_written(text: Str) -> Journal? {
  journal = try json.try_decode<Journal>(text)
  if json.encode(journal) == text { journal } else { none }
}

// Decoding skips what it doesn't know, so any other text is searched for records. It may prove to
// be undamaged, as it is if it's only spaced out, or has a field that holds no record.
fn searched(text: Str) -> Journal? {
  anywhere = whole_records(text)
  list = own_list(text) else return rescued(anywhere)
  listed = list.filter_map(record => json.try_decode<Entry>(record.json()))

  // The search finds the listed records too, so it only finds more if one has strayed from the
  // list.
  has_strays = anywhere.size > listed.size
  has_unreadable = listed.size < list.size

  // The listed records come first, and so count ahead of any strays.
  if has_strays or has_unreadable {
    rescued(listed + anywhere)
  } else {
    Journal { entries: listed }
  }
}

fn rescued(take entries: List<Entry>) -> Journal? {
  if entries.is_empty() { none } else { Journal { entries, is_damaged: true } }
}

data RawJournal is Json { entries: List<RawJson> }

// The records in the save's own list. They're left unread, so that damage to one costs no other.
fn own_list(text: Str) -> List<RawJson>? { json.try_decode<RawJournal>(text)?.entries }

// Tries each stretch from a brace to its match, so it finds a record whatever is around it. Quotes
// are ignored, since the damage may have unpaired them.
fn whole_records(text: Str) -> List<Entry> {
  var entries = List<Entry>(), opened = List<Int>()
  for at, byte in text.bytes {
    if byte == '{' { opened.push(at) }
    if byte == '}'
        and opened.pop() is some(start)
        and json.try_decode<Entry>(text[start..at + 1]) is some(entry) {
      entries.push(entry)
    }
  }

  entries
}
