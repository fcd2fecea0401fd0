// A journal as text to keep, and the checks that such text has to pass before it's played.
import crc
import json { Json }
import ./journal { Journal }

// The checksum catches damage that still spells a possible race, such as one wrong digit of luck.
data Sealed { journal: Journal, checksum: u32 }
Sealed is Json { is_saved = true }

fn checksum_of(journal: Journal) -> u32 { crc.crc32(0, json.encode(journal)) }

pub fn seal(journal: Journal) -> Text {
  claim intact(result) == journal

  json.encode(Sealed { journal, checksum: checksum_of(journal) })
}

fn intact(text: Str) -> Journal? {
  sealed = try json.try_decode<Sealed>(text)
  if sealed.checksum == checksum_of(sealed.journal) { sealed.journal } else { none }
}

// Returns none unless the text is a whole journal of a race that can go on.
pub fn unseal(text: Str) -> Journal? {
  claim if result is some(journal) { journal.race() is some(race) and not race.is_over() }
  claim if intact(text) is some(journal) and journal.can_go_on() { result == journal }

  journal = try intact(text)
  if journal.can_go_on() { journal } else { none }
}
