// The keys that work anywhere on the page.
import widgets/shortcuts { Command, Listener }
import ./game

pub type Order = aim(right: Int, down: Int) | put_back | undo

pub live commands: List<Command<Order>> = [
  Command { id: Order.aim(-1, 0), label: "Aim left", keys: "left" },
  Command { id: Order.aim(1, 0), label: "Aim right", keys: "right" },
  Command { id: Order.aim(0, -1), label: "Aim up", keys: "up" },
  Command { id: Order.aim(0, 1), label: "Aim down", keys: "down" },
  Command { id: Order.put_back, label: "Put a bubble back", keys: "escape" },
  Command { id: Order.undo, label: "Undo", keys: "u" },
]

var listener = Listener()

pub fn press(event: KeyEvent) {
  order = @listener.press(event, @commands) else return
  match order {
    :aim(right, down) => aim(right, down)
    :put_back => game.cancel()
    :undo => game.undo()
  }
}

// On a tall screen a lagoon stands on end.
pub fn east_and_south(right: Int, down: Int) -> (Int, Int) {
  if Window.matches_media("(orientation: portrait)") { (-down, right) } else { (right, down) }
}

fn aim(right: Int, down: Int) {
  (east, south) = east_and_south(right, down)
  game.nudge(east, south)

  // Enter then goes to the lagoon, and not to whichever button was last pressed.
  Window.focus("sea")
}
