// The one race that the browser keeps. This uses Storage directly, since a slot would follow other
// tabs, and each tab goes on with its own race.
import ./rules/journal { Journal }
import ./rules/sealed { seal, unseal }

const key = "race"

pub fn load() -> Journal? { unseal(try Storage.get(:local, key)) }

// Makes this the race that's kept. If it's over, or there's no room for it, then none is, so that
// an older position can't come back in its place.
pub fn replace(journal: Journal) {
  is_kept = journal.can_go_on() and Storage.set(:local, key, seal(journal))
  if not is_kept { _ = Storage.set(:local, key, none) }
}

// Adds the rival's trim to the kept race, unless another tab has replaced that. If it isn't added,
// the rival makes the same one again when the race is reopened.
pub fn catch_up(before: Journal, after: Journal) {
  _ = Storage.set_if_unchanged(:local, key, seal(before), seal(after))
}
