// The moments of a passage that deserve a splash.
import ./rules/hex { Cell }
import ./rules/passage { Passage }
import ./rules/sea { Side }

pub table Kind | word: Str  | color: Str {
  pinch        | "Pinched!" | "#ff9aa8"
  pickup       | "Got it!"  | "#b6ffc9"
  shove        | "Shove!"   | "#ffe27a"
  block        | "Blocked!" | "#ffffff"
  grounding    | "Aground!" | "#ff9aa8"
}

pub data Incident { kind: Kind, cells: List<Cell> } where cells.size >= 1

pub fn incidents_in(passage: Passage, index: Int, side: Side) -> List<Incident> {
  leg = passage.legs[index]
  snail: List<Cell> = [leg.before.raft(side).snail()]
  (lost, gained) = (leg.lost(side), leg.gained(side))
  var found = List<Incident>()
  if lost.size > 0 { found.push(Incident { kind: :pinch, cells: lost }) }
  if gained.size > 0 { found.push(Incident { kind: :pickup, cells: gained }) }
  if leg.beat == :shove(side) { found.push(Incident { kind: :shove, cells: snail }) }
  if passage.is_blocked(side, index) { found.push(Incident { kind: :block, cells: snail }) }
  if leg.step(side) == :aground { found.push(Incident { kind: :grounding, cells: snail }) }
  found
}
