// A lagoon as one word of text, for a link or the shelf.
import bytes { Bytes }
import codec
import crc
import ./fault { fault_in }
import ./own_lagoon { Name, OwnLagoon }
import ./search { Skill }
import ./survey { Mark, Marks, Survey }
import ./weather { WeatherNumber }

// Each mark is its position in `Mark.all`, which makes a link a third as long.
data Contents { name: Name, weather: WeatherNumber, rival: Skill, marks: List<u8> }
Contents is Bytes

// In fog, this follows the last cell's mark. A field of its own would be written for every lagoon,
// and so change the signatures under which wins were logged before there was fog.
const fog_mark: u8 = 255

// The checksum catches damage that still spells a lagoon, such as a reef in place of water.
data Packed { contents: List<u8>, checksum: u32 }
Packed is Bytes

pub fn pack(lagoon: OwnLagoon) -> Text {
  claim intact(result) == lagoon

  var marks = lagoon.survey.marks.map(mark => u8(Int(mark)))
  if lagoon.is_foggy { marks.push(fog_mark) }
  contents = bytes.encode(Contents {
    name: lagoon.name,
    weather: lagoon.weather,
    rival: lagoon.rival,
    marks,
  })

  codec.base64_url(bytes.encode(Packed { contents, checksum: crc.crc32(0, contents) }))
}

fn intact(text: Str) -> OwnLagoon? {
  packed = try bytes.try_decode<Packed>(try codec.from_base64_exact(text, codec.base64_url_safe))
  if packed.checksum != crc.crc32(0, packed.contents) { return none }
  Contents { name, weather, rival, marks } = try bytes.try_decode<Contents>(packed.contents)
  is_foggy = marks.last() == fog_mark
  cells = marks[..marks.size - Int(is_foggy)]
  if cells.any(number => number >= Mark.all.size) { return none }
  survey = Survey { marks: try Marks.of(cells.map(number => Mark.all[number])) }
  OwnLagoon { name, weather, rival, survey, is_foggy }
}

// Returns none unless the text is a whole lagoon with no fault.
pub fn unpack(text: Str) -> OwnLagoon? {
  claim if result is some(lagoon) { fault_in(lagoon.survey) is none }
  claim if intact(text) is some(lagoon) and fault_in(lagoon.survey) is none { result == lagoon }

  lagoon = try intact(text)
  if fault_in(lagoon.survey) is none { lagoon } else { none }
}

// Stands for a lagoon's cells, weather, fog and rival, under any name.
pub fn signature(lagoon: OwnLagoon) -> Text { pack(OwnLagoon { ..lagoon, name: "-" }) }

// A win is logged under a signature, so it can't count for a lagoon that differs in any of those.
pub proof fn signatures_differ(one: OwnLagoon, other: OwnLagoon) {
  claim if signature(one) returns ones and signature(other) returns others and ones == others {
    one.survey == other.survey
      and one.weather == other.weather
      and one.rival == other.rival
      and one.is_foggy == other.is_foggy
  }
}
