// What the pointer and the keys do in the chart room. lagoon_input.stet has the same shape.
import widgets/shortcuts { Command, Listener }
import ./arrows { Arrow, aiming_commands }
import ./drawing
import ./pointers { Grip, cell_under, screen_for }
import ./rules/hex { Cell }
import ./rules/survey { Mark }

pub type Order = aim(Arrow) | choose(Mark) | undo

pub live commands: List<Command<Order>> = aiming_commands(arrow => Order.aim(arrow))
  + [Command { id: Order.undo, label: "Undo", keys: "u" }]
  + Mark.all.map(mark => Command { id: Order.choose(mark), label: mark.label, keys: key_for(mark) })

var listener = Listener()

pub var aim: Cell? = none

// A stroke is drawn by a pointer, or else by a key that's held down.
var grip = Grip()
var is_key_down = false

fn key_for(mark: Mark) -> shortcuts.Keys { "{Int(mark) + 1}" }

pub fn press(event: PointerEvent) {
  if event.button != 0 or pointers.has_second_finger { return }
  begin_stroke()
  @grip = Grip.of(event)
  follow(event)
}

pub fn follow(event: PointerEvent) {
  @aim = cell_under(event)
  if not @grip.is_held_by(event) { return }
  from = @grip.at
  @grip.follow(event)
  drawing.paint(screen_for(event).cells_along(from, @grip.at))
}

pub fn lift(event: PointerEvent) {
  if @grip.is_held_by(event) { end_stroke() }
}

// The touch has become a pinch, or was interrupted, so it wasn't meant to paint.
pub fn cancel() {
  let_go()
  drawing.cancel_stroke()
}

pub fn leave() { @aim = none }

// Enter or Space paints for as long as it's held.
pub fn press_by_key(event: KeyEvent) {
  if event.repeat { return }
  cell = @aim else return
  begin_stroke()
  @is_key_down = true
  drawing.paint([cell])
}

pub fn lift_key() {
  if @is_key_down { end_stroke() }
}

// These keys work anywhere in the room but its fields.
pub fn run_command(event: KeyEvent) {
  match @listener.press(event, @commands) else return {
    :aim(arrow) => move_aim(arrow)
    :choose(mark) => drawing.choose_brush(mark)
    :undo => drawing.undo()
  }
}

fn move_aim(arrow: Arrow) {
  cell = arrow.next_to(@aim else drawing.draft.survey.cells_with(:players_snail)[0])
  @aim = cell
  if @is_key_down { drawing.paint([cell]) }
  Window.focus("draft")
}

fn begin_stroke() {
  let_go()
  drawing.begin_stroke()
}

pub fn end_stroke() {
  let_go()
  drawing.end_stroke()
}

fn let_go() {
  @grip = Grip()
  @is_key_down = false
}
