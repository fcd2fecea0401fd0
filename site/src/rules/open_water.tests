import crc
import ./chart { cell_at }
import ./draft { Draft }
import ./helpers { drawn }
import ./venue { Venue }
import ./voyage { Voyage }

// Kept races and wins rely on this. The last two lucks have exactly 24 loose bubbles.
test "open water that has no fault is as it first was" {
  expect Voyage.open_water.race(33160).sea.loose.size == 8
  var checksum: u32 = 0
  for luck in List.filled_by(200, i => i) + [33160, 3760, 53705] {
    checksum = crc.crc32(checksum, drawn(Voyage.open_water.race(luck).sea))
  }

  expect checksum == 3862835350
}

test "a copy of open water that was strewn with too much foam is the same race, and still level" {
  // These are all such lucks below 400,000.
  luck = each(33161, 44439, 147858, 170538, 236941, 272419, 344773, 396090)
  race = Voyage.open_water.race(luck)
  expect Draft.of(Venue.voyage(:open_water).charted(luck)).lagoon()?.race() == race
  expect race.sea.loose.size >= 20
  expect race.sea.loose.all(cell => race.sea.loose.has(cell_at(column_of(cell), 12 - cell.r)))
}
