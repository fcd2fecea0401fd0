// Puts what happens in a turn into words.
import ./rules/passage { Passage }
import ./rules/race { Race }
import ./rules/sea { Sea }
import ./rules/search { Plan }
import ./rules/wind { Sail }

// What a turn does to the player, as in "sail 3 cells, veer left and lose 1 bubble". `untrimmed` is
// the sea before the player's trim, which may itself set bubbles loose or join them on.
pub fn players_passage(untrimmed: Sea, passage: Passage, rival: Str) -> Text {
  var parts = movement(passage) + meetings(passage, rival) + winnings(untrimmed, passage)
  if passage.end.is_feeding(:player) { parts.push("reach the food") }
  if passage.end.is_feeding(:rival) { parts.push("see {rival} reach the food") }
  listed(parts)
}

fn movement(passage: Passage) -> List<Text> {
  sailed = passage.legs.count(leg => leg.moves(:player) and leg.beat != :shove(:rival))
  if sailed == 0 { return ["make no way"] }

  var parts: List<Text> = ["sail {cells(sailed)}"]
  veer = Sail.of(passage.start.player, passage.wind.heading).veer()
  takes_first_step =
    passage.legs[0].step(:player) != :aground and not passage.is_blocked(:player, 0)
  if veer != 0 and takes_first_step {
    parts.push(if veer < 0 { "veer left" } else { "veer right" })
  }

  parts
}

fn meetings(passage: Passage, rival: Str) -> List<Text> {
  var parts = Set<Text>()
  for index, leg in passage.legs {
    if leg.beat == :shove(:player) { parts.add("shove {rival}") }
    if leg.beat == :shove(:rival) { parts.add("get shoved") }
    if leg.step(:player) == :aground { parts.add("run aground") }
    if passage.is_blocked(:player, index) { parts.add("get blocked") }
  }

  parts.keys()
}

fn winnings(untrimmed: Sea, passage: Passage) -> List<Text> {
  lost = untrimmed.player.bubbles.count(bubble => passage.start.loose.has(bubble))
    + passage.legs.sum(leg => leg.lost(:player).size)
  gained = untrimmed.loose.count(bubble => passage.start.player.has(bubble))
    + passage.legs.sum(leg => leg.gained(:player).size)
  var parts = List<Text>()
  if lost > 0 { parts.push("lose {bubbles(lost)}") }
  if gained > 0 { parts.push("collect {bubbles(gained)}") }
  parts
}

pub fn cells(count: Int) -> Text { count.with_noun("cell", "cells") }

pub fn bubbles(count: Int) -> Text { count.with_noun("bubble", "bubbles") }

fn listed(parts: [Text]) -> Text {
  if parts.size == 1 { return parts[0] }
  "{parts[..parts.size - 1].join(", ")} and {parts[parts.size - 1]}"
}

pub fn rivals_trim(plan: Plan, rival: Str) -> Text {
  verb = match plan.trim {
    some(:add(_)) => "added"
    some(:move(_, _)) => "moved"
    some(:pop(_)) => "popped"
    none => return "{rival} has no room to trim."
  }

  "{rival} tried {plan.shapes_tried.with_noun("shape", "shapes")} and {verb} a bubble."
}

// How a race that's over came to its end.
pub fn ending(race: Race, rival: Str) -> Text {
  turns = race.turns_played.with_noun("turn", "turns")
  match (race.sea.distance_to_food(:player), race.sea.distance_to_food(:rival)) {
    (0, 0) => "You and {rival} reached the food together, in {turns}."
    (0, theirs) => "You reached the food in {turns}, with {rival} {cells(theirs)} away."
    (yours, 0) => "{rival} reached the food in {turns}, with you {cells(yours)} away."
    (yours, theirs) =>
      "The sun set with you {cells(yours)} from the food, and {rival} {cells(theirs)}."
  }
}
