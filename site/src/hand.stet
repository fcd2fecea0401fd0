// Turns what the player points at and presses into trims.
import ./rules/hex { Cell }
import ./rules/sea { Sea }
import ./rules/trim { Trim, allowed_trims }

// A press that picks a bubble up, or that first aims at a cell, only shows what a trim would do.
// That gives a finger, which can't hover, the same look ahead that a mouse has.
type Press = lifting(Cell) | aiming | choosing(Cell)

pub type Hand {
  pub readonly aim: Cell? = none,
  pub readonly held: Cell? = none,
  press: Press? = none,
}

pub fn Hand.new() -> Hand { Hand {} }

// The trim that the player has lined up. A bubble that's held where it is would be popped.
pub fn Hand.trim(self, sea: Sea) -> Trim? {
  claim if result is some(lined_up) { lined_up.is_allowed(sea, :player) }

  trim: Trim = match (@held, @aim) {
    (some(from), some(to)) if from != to => :move(from, to)
    (some(from), _) => :pop(from)
    (none, some(to)) => :add(to)
    (none, none) => return none
  }

  if trim.is_allowed(sea, :player) { trim } else { none }
}

// The cells where the held bubble, or else a new one, could go.
pub fn Hand.berths(self, sea: Sea) -> List<Cell> {
  allowed_trims(sea, :player)
    .filter(trim => trim.taken() == @held)
    .filter_map(trim => trim.placed())
}

pub fn Hand.aim_at(edit self, cell: Cell?) { @aim = cell }

fn Hand.let_go(edit self) {
  @held = none
  @press = none
}

pub fn Hand.press_on(edit self, cell: Cell, sea: Sea) {
  if sea.player.has_on_rim(cell) and @held != cell {
    @held = cell
    @press = :lifting(cell)
  } else {
    @press = if @aim == cell { :choosing(cell) } else { :aiming }
  }

  @aim = cell
}

// Ends a click or a drag, and returns the trim that it chose.
pub fn Hand.release(edit self, sea: Sea) -> Trim? {
  is_chosen = match try @press.take() {
    :lifting(cell) => @aim != cell
    :aiming => false
    :choosing(cell) => @aim == cell
  }

  trim = if @aim is none { none } else { @trim(sea) }
  if is_chosen or trim is none { @let_go() }
  if is_chosen { trim } else { none }
}
