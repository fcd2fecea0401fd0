// What the pointer and the keys do in the race. easel_input.stet has the same shape.
import widgets/shortcuts { Command, Listener }
import ./arrows { Arrow, aiming_commands }
import ./game
import ./pointers { Grip, cell_under }

pub type Order = aim(Arrow) | put_back | undo

pub live commands: List<Command<Order>> = aiming_commands(arrow => Order.aim(arrow)) + [
  Command { id: Order.put_back, label: "Put a bubble back", keys: "escape" },
  Command { id: Order.undo, label: "Undo", keys: "u" },
]

var listener = Listener()

// This outlasts its press, so a mouse that only shakes after a click keeps its aim.
var grip = Grip()

fn can_hover(event: PointerEvent) -> Bool { not event.touch and not event.pen }

pub fn press(event: PointerEvent) {
  @grip = Grip.of(event)
  cell = cell_under(event) else return cancel()
  if event.button != 0 { return cancel() }
  if can_hover(event) { game.aim_at(cell) }
  game.press_on(cell)
}

pub fn follow(event: PointerEvent) {
  if @grip.ignores(event) { return }
  @grip.follow(event)
  if not @grip.is_tap { game.aim_at(cell_under(event)) }
}

pub fn lift(event: PointerEvent) {
  if @grip.ignores(event) { return }
  if @grip.is_pinch() { cancel() } else { game.release() }
}

pub fn cancel() { game.cancel() }

// A finger leaves whenever it lifts, and its aim has to stay for the tap that confirms it.
pub fn leave(event: PointerEvent) {
  if can_hover(event) { game.aim_at(none) }
}

// Enter or Space is a whole click. If it repeated, it would pick a bubble up and then pop it.
pub fn press_by_key(event: KeyEvent) {
  if event.repeat { return }
  game.press_on(game.hand.aim else return)
  game.release()
}

// These keys work anywhere on the page.
pub fn run_command(event: KeyEvent) {
  match @listener.press(event, @commands) else return {
    :aim(arrow) => move_aim(arrow)
    :put_back => cancel()
    :undo => game.undo()
  }
}

fn move_aim(arrow: Arrow) {
  game.aim_at(arrow.next_to(game.hand.aim else game.race.sea.player.snail()))

  // Enter then goes to the lagoon, and not to whichever button was last pressed.
  Window.focus("sea")
}
