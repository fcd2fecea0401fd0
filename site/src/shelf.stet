// The lagoons that the player has saved. Each has a key of its own in Storage, so damage to one
// spoils no other, and no tab writes over what another has added.
import widgets/dialog
import ./rules/own_lagoon { OwnLagoon }
import ./rules/packed { pack, unpack }

pub const prefix = "shelf/"
pub const places = 12

pub type Saving = saved | taken | full | unstored

fn key_for(name: Str) -> Text { "{prefix}{name}" }

// They're in order of name.
pub fn lagoons() -> List<OwnLagoon> {
  Storage.keys(:local).filter(key => key.starts_with(prefix)).filter_map(key => lagoon_under(key))
}

fn lagoon_under(key: Str) -> OwnLagoon? {
  lagoon = try unpack(try Storage.get(:local, key))
  if key_for(lagoon.name) == key { lagoon } else { none }
}

// Asks if the name is taken, and returns :taken if the player says no.
pub fn save(lagoon: OwnLagoon) -> Saving {
  saving = place(lagoon, lagoons(), false)
  if saving != :taken { return saving }
  agrees = await dialog.confirm(
    "Replace “{lagoon.name}”?",
    detail: "The shelf already has a lagoon of that name.",
    accept: "Replace",
    is_destructive: true,
  )

  // The shelf is read again, since another tab may have changed it meanwhile.
  if agrees { place(lagoon, lagoons(), true) } else { :taken }
}

fn place(lagoon: OwnLagoon, shelved: [OwnLagoon], may_replace: Bool) -> Saving {
  spec has_namesake = any other in shelved { other.name == lagoon.name }
  claim before put(_) {
    if has_namesake { may_replace } else { shelved.size < 12 }
  }

  claim (result == :full) == (not has_namesake and shelved.size >= 12)
  claim if result == :saved { put(lagoon) returned true }

  is_taken = shelved.any(other => other.name == lagoon.name)
  if is_taken and not may_replace { return :taken }
  if not is_taken and shelved.size >= places { return :full }
  if put(lagoon) { :saved } else { :unstored }
}

fn put(lagoon: OwnLagoon) -> Bool { Storage.set(:local, key_for(lagoon.name), pack(lagoon)) }

pub fn delete(name: Str) {
  if await dialog.confirm("Delete “{name}”?", accept: "Delete", is_destructive: true) {
    remove(name)
  }
}

fn remove(name: Str) { _ = Storage.set(:local, key_for(name), none) }
