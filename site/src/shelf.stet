// The lagoons that the player has saved. Each has a key of its own in Storage, so damage to one
// spoils no other, and no tab writes over what another has added.
import widgets/dialog
import ./rules/own_lagoon { OwnLagoon }
import ./rules/packed { pack, unpack }

pub const prefix = "shelf/"
pub const places = 12

pub type Room = free | taken | full
pub type Saving = saved | declined | full | unstored

fn key_for(name: Str) -> Text { "{prefix}{name}" }

// They're in order of name.
pub fn lagoons() -> List<OwnLagoon> {
  Storage.keys(:local).filter(key => key.starts_with(prefix)).filter_map(key => lagoon_under(key))
}

fn lagoon_under(key: Str) -> OwnLagoon? {
  lagoon = try unpack(try Storage.get(:local, key))
  if key_for(lagoon.name) == key { lagoon } else { none }
}

fn room_for(name: Str, shelved: [OwnLagoon]) -> Room {
  claim (result == :taken) == any lagoon in shelved { lagoon.name == name }
  claim if result != :taken { (result == :free) == (shelved.size < 12) }

  if shelved.any(lagoon => lagoon.name == name) { return :taken }
  if shelved.size < places { :free } else { :full }
}

pub fn save(lagoon: OwnLagoon) -> Saving {
  claim before put(_) {
    last room_for(_, _) returned :free
      or (last room_for(_, _) returned :taken and dialog.confirm returned true)
  }

  var room = room_for(lagoon.name, lagoons())
  if room == :taken {
    agrees = await dialog.confirm(
      "Replace “{lagoon.name}”?",
      detail: "The shelf already has a lagoon of that name.",
      accept: "Replace",
      is_destructive: true,
    )
    if not agrees { return :declined }

    // Another tab may have given its place to another lagoon meanwhile.
    room = room_for(lagoon.name, lagoons())
  }

  if room == :full { return :full }
  if put(lagoon) { :saved } else { :unstored }
}

fn put(lagoon: OwnLagoon) -> Bool { Storage.set(:local, key_for(lagoon.name), pack(lagoon)) }

pub fn delete(name: Str) {
  claim before Storage.set(_, _, _) { dialog.confirm returned true }

  if await dialog.confirm("Delete “{name}”?", accept: "Delete", is_destructive: true) {
    _ = Storage.set(:local, key_for(name), none)
  }
}
