// The keys that work anywhere on the page.
import widgets/shortcuts { Command, Listener }
import ./arrows { Arrow, aiming_commands }
import ./game

pub type Order = aim(Arrow) | put_back | undo

pub live commands: List<Command<Order>> = aiming_commands(arrow => Order.aim(arrow)) + [
  Command { id: Order.put_back, label: "Put a bubble back", keys: "escape" },
  Command { id: Order.undo, label: "Undo", keys: "u" },
]

var listener = Listener()

pub fn press(event: KeyEvent) {
  order = @listener.press(event, @commands) else return
  match order {
    :aim(arrow) => move_aim(arrow)
    :put_back => game.cancel()
    :undo => game.undo()
  }
}

fn move_aim(arrow: Arrow) {
  game.aim_at(arrow.next_to(game.hand.aim else game.race.sea.player.snail()))

  // Enter then goes to the lagoon, and not to whichever button was last pressed.
  Window.focus("sea")
}
