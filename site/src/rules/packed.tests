import random
import ./chart { cell_at, index_of }
import ./helpers { gate, random_survey }

test "a lagoon is read back just if it has no fault" (
  seed: Int,
  weather: WeatherNumber,
  rival: Skill,
  is_foggy: Bool,
) {
  var rng = random.new(seed)
  name: Name = each("x", "<b>Zoë</b> & #1? 🐌", "🐌".repeat(24))
  for survey in [random_survey(edit rng), gate().survey] {
    lagoon = OwnLagoon { name, weather, rival, survey, is_foggy }
    expect unpack(pack(lagoon)) == if fault_in(survey) is none { some(lagoon) } else { none }
  }
}

test "text that's cut short anywhere, or has any one character changed, holds no lagoon" {
  text = pack(OwnLagoon { ..gate(), is_foggy: each(false, true) })
  for at in 0..text.size {
    expect unpack(text[..at]) is none
    for other in ["A", "B", "Q", "g", "-", "%"] {
      altered = "{text[..at]}{other}{text[at + 1..]}"
      expect altered == text or unpack(altered) is none
    }
  }
}

// Gate's text with another number in one cell, and a checksum that's either its old one or forged.
fn altered_gate(column: Int, row: Int, number: u8, is_forged: Bool) -> Text {
  var packed =
    bytes.try_decode<Packed>(codec.from_base64(pack(gate())) else []) else panic("it's whole")
  var contents = bytes.try_decode<Contents>(packed.contents) else panic("it's whole")
  contents.marks[index_of(cell_at(column, row)) else panic("it's on the chart")] = number
  packed.contents = bytes.encode(contents)
  if is_forged { packed.checksum = crc.crc32(0, packed.contents) }
  codec.base64_url(bytes.encode(packed))
}

test "a reef in place of water is noticed, though that lagoon could be raced" {
  expect unpack(altered_gate(14, 3, 1, false)) is none
  expect unpack(altered_gate(14, 3, 1, true))?.survey
    == gate().survey.painted(cell_at(14, 3), :reef)
}

test "even with the right checksum, there's no closed gate, unknown mark, or snail too many or few" {
  (column, row, number): (Int, Int, u8) =
    each((10, 2, 1), (14, 3, 9), (14, 3, 5), (3, 3, 0), (14, 3, fog_mark), (22, 12, fog_mark))
  expect unpack(altered_gate(column, row, number, true)) is none
}

expect signature(OwnLagoon { ..gate(), is_foggy: true }) != signature(gate())
