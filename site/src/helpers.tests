// Steps for page tests. They name a cell by its column and row, as in a lagoon's sketch.
import json
import random
import test_tabs { BoundingBox, BrowserTab, TestColor, becomes_true, css, open_blank_tab, wait }
import ./rules/chart { column_of }
import ./rules/draft { Draft }
import ./rules/helpers as rules_helpers { plain_nursery, random_positions }
import ./rules/hex { Cell }
import ./rules/journal { Journal }
import ./rules/race { Race }
import ./rules/sealed { seal, unseal }
import ./rules/survey { Mark, Survey }
import ./rules/trim { Trim, allowed_trims }
import ./rules/voyage { Voyage }

// The cells to click in each turn, to win the first voyage.
pub const winning_turns: List<List<(Int, Int)>> = [
  [(4, 10)],
  [(4, 8)],
  [(7, 5), (7, 4)],
  [(8, 6), (9, 2)],
  [(8, 7), (10, 3)],
  [(5, 2), (5, 10)],
  [(12, 8), (11, 8)],
]

pub fn sea() -> Text { css("#sea") }

// A window of this size. A touch screen gets larger buttons, and `press_at` uses a finger on it.
pub data Device { width: Int = 960, height: Int = 600, has_touch_screen: Bool = false }

pub const desktop = Device { width: 1200, height: 750 }
pub const upright_phone = Device { width: 390, height: 800, has_touch_screen: true }
pub const sideways_phone = Device { width: 844, height: 390, has_touch_screen: true }

// Both sides of each size at which the layout has changed, and then some at random.
pub fn screen_sizes() -> List<(Int, Int)> {
  var sizes = List<(Int, Int)>()
  for width in [360, 640, 672, 673, 928, 929, 1920] {
    for height in [360, 480, 481, 544, 545, 640, 1200] { sizes.push((width, height)) }
  }

  var rng = random.new(1)
  for _ in 0..15 { sizes.push((rng.between(360, 1400), rng.between(360, 1000))) }
  sizes.filter(((width, height)) => max(width, height) >= 640)
}

// Opens the page, and waits for the player's turn. The browser has already kept any `race`, and any
// texts that are `stored` under these keys. Tabs share their storage unless their `browser`
// differs.
pub fn open_game(
  device: Device = Device {},
  race: Journal? = none,
  stored: [(Text, Text)] = [],
  browser: Str = "tab",
) -> BrowserTab {
  tab = open_blank_tab(browser: browser)
  if device.has_touch_screen { tab.add_touch_screen() }
  tab.resize(device.width, device.height)
  if race is some(journal) { tab.store(:local, "race", seal(journal)) }
  for (name, text) in stored { tab.store(:local, name, text) }
  tab.visit("/")
  tab.set_frame_rate(4)
  wait_for_turn(tab)
  tab
}

// This race in The Nursery lasts until sunset, when Mauve is nearer to the food. Its trims are
// random, and with a luck of 1 they happen to keep both snails from getting there.
fn whole_long_race() -> Journal {
  (finished, _) = random_positions(:nursery, 1).last() else panic("a race has a start")
  finished
}

// That race as it stands when it's the player's trim in this turn.
pub fn long_race(turn: Int) -> Journal {
  whole = whole_long_race()
  Journal {
    ..whole,
    turns: whole.turns[..turn - 1],
    rivals_plan: whole.turns[turn - 1].rivals_plan,
  }
}

// Plays the last turn of `long_race(18)`, which brings up the result card.
pub fn finish_long_race(tab: BrowserTab) {
  make_trim(tab, whole_long_race().turns[17].players_trim else panic("the player had room"))
  wait_for_turn(tab)
}

// A step can only name what's in front, so this gives that, and where a spot in the window is on
// it.
fn in_front(tab: BrowserTab, spot: (F64, F64)) -> (Text, F64, F64) {
  layers: List<Text> = [css("[role='alertdialog']"), css("dialog")]
  front = layers.first_where(layer => tab.count(layer) > 0) else css("html")
  box = tab.bounding_box(front)
  (front, spot.0 - box.x, spot.1 - box.y)
}

pub fn point_in_window(tab: BrowserTab, spot: (F64, F64)) {
  (front, x, y) = in_front(tab, spot)
  tab.point_at(front, x, y)
}

// Presses a spot in the window, whatever is there.
pub fn press_at(tab: BrowserTab, device: Device, spot: (F64, F64)) {
  if device.has_touch_screen {
    (front, x, y) = in_front(tab, spot)
    tab.finger_down(front, x, y)
    tab.finger_up()
  } else {
    point_in_window(tab, spot)
    tab.pointer_down()
    tab.pointer_up()
  }
}

pub fn middle_of(box: BoundingBox) -> (F64, F64) {
  (box.x + box.width / 2.0, box.y + box.height / 2.0)
}

// Plays up to the player's third trim, when a bubble at (3, 6) would hook the rafts.
pub fn open_third_turn() -> BrowserTab {
  tab = open_game()
  play(tab, [[(3, 10)], [(3, 9)]])
  tab
}

// Where a cell is on the canvas, worked out without the page's own layout.
pub fn pixel(box: BoundingBox, column: Int, row: Int, north: F64 = 0.0) -> (F64, F64) {
  scale = max(box.width, box.height) / 24.0
  east = (1.0 + F64(column) + F64(row % 2) / 2.0) * scale
  south = (1.0 + F64(row) * 0.866 - north) * scale
  if box.height > box.width { (south, box.height - east) } else { (east, south) }
}

pub fn point(tab: BrowserTab, column: Int, row: Int, canvas: Text = sea()) {
  (x, y) = pixel(tab.bounding_box(canvas), column, row)
  tab.point_at(canvas, x, y)
}

pub fn click(tab: BrowserTab, column: Int, row: Int) {
  point(tab, column, row)
  tab.pointer_down()
  tab.pointer_up()
}

pub fn click_each(tab: BrowserTab, cells: [(Int, Int)]) {
  for (column, row) in cells { click(tab, column, row) }
}

// Puts a finger on a cell, and leaves it there.
pub fn touch(tab: BrowserTab, column: Int, row: Int, canvas: Text = sea(), finger: Int = 1) {
  (x, y) = pixel(tab.bounding_box(canvas), column, row)
  tab.finger_down(canvas, x, y, finger: finger)
}

pub fn slide(tab: BrowserTab, column: Int, row: Int, canvas: Text = sea(), finger: Int = 1) {
  (x, y) = pixel(tab.bounding_box(canvas), column, row)
  tab.finger_move(canvas, x, y, finger: finger)
}

pub fn tap(tab: BrowserTab, column: Int, row: Int, canvas: Text = sea()) {
  touch(tab, column, row, canvas: canvas)
  tab.finger_up()
}

pub fn make_trim(tab: BrowserTab, trim: Trim) {
  cells: List<Cell> = match trim {
    :add(to) => [to]
    :move(from, to) => [from, to]
    :pop(from) => [from, from]
  }

  for cell in cells { click(tab, column_of(cell), cell.r) }
}

// Clicks each turn's cells, and waits for the turn after it.
pub fn play(tab: BrowserTab, turns: [List<(Int, Int)>]) {
  for cells in turns {
    click_each(tab, cells)
    wait_for_turn(tab)
  }
}

pub fn is_asking(tab: BrowserTab) -> Bool { tab.is_visible("Leave this race?") }

// Answers "Leave this race?", which has to be on the screen.
pub fn leave(tab: BrowserTab) {
  tab.click("Leave")
  wait_for_turn(tab)
}

pub fn choose(tab: BrowserTab, voyage: Voyage) {
  tab.click("Voyages")
  tab.click(css("button", showing: voyage.title))
  wait_for_turn(tab)
}

// Waits out any gust and the rival's next trim, and then for its ripples to fade.
pub fn wait_for_turn(tab: BrowserTab) {
  expect becomes_true(20s, () => tab.attribute(sea(), "aria-busy") == "false")
  wait(1s)
}

// The cells round the player's start that are drawn in a color that passes `is_match`. It looks
// near each one's northern edge, where no snail or arrow is in the way.
pub fn cells_colored(tab: BrowserTab, is_match: fn(TestColor) -> Bool) -> List<(Int, Int)> {
  box = tab.bounding_box(sea())
  var found = List<(Int, Int)>()
  for row in 6..=10 {
    for column in 2..=7 {
      (x, y) = pixel(box, column, row, north: 0.44)
      if is_match(tab.color_at(sea(), x, y)) { found.push((column, row)) }
    }
  }

  found
}

// The player's bubbles as they're drawn.
pub fn violet_cells(tab: BrowserTab) -> List<(Int, Int)> {
  cells_colored(tab, color => color.a > 190 and color.b > color.r > color.g)
}

pub fn kept_position(tab: BrowserTab) -> Race {
  unseal(tab.stored(:local, "race") else "")?.race() else panic("a race is kept")
}

// Plays a turn in a lagoon whose rings the test doesn't know, and returns the trim that it made.
pub fn play_any_trim(tab: BrowserTab) -> Trim {
  trim = allowed_trims(kept_position(tab).sea, :player)[0]
  make_trim(tab, trim)
  wait_for_turn(tab)
  trim
}

pub fn easel() -> Text { css("#draft") }

pub fn in_dialog(label: Str) -> Text { css("dialog button", text: label) }

pub fn open_room(tab: BrowserTab) {
  tab.click("Voyages")
  tab.click("Chart room")
  wait(1s)
}

pub fn open_new_room() -> BrowserTab {
  tab = open_game()
  open_room(tab)
  tab
}

// Drags a brush through these cells of the draft, in one stroke.
pub fn paint(tab: BrowserTab, brush: Mark, cells: [(Int, Int)]) {
  tab.click(brush.label)
  box = tab.bounding_box(easel())
  for i, (column, row) in cells {
    (x, y) = pixel(box, column, row)
    tab.point_at(easel(), x, y)
    if i == 0 { tab.pointer_down() }
  }

  tab.pointer_up()
}

// Sails The Nursery with the player's snail alone in this cell, and the Reef brush chosen.
pub fn sail_from(tab: BrowserTab, column: Int, row: Int) {
  open_room(tab)
  paint(tab, :players_snail, [(column, row)])
  for cell in [(2, 9), (3, 8)] { paint(tab, :water, [cell]) }
  tab.click("Reef")
  tab.click("Sail it")
  wait_for_turn(tab)
}

pub fn kept_cells(tab: BrowserTab) -> Survey {
  text = tab.stored(:local, "draft") else return plain_nursery()
  json.decode<Draft>(text).survey
}

// The line that gives the draft's fault, or says what has just been done with it.
pub fn verdict(tab: BrowserTab) -> Text { tab.texts(css("#verdict"))[0] }

pub fn draw_gate(tab: BrowserTab) {
  paint(tab, :reef, List.filled_by(11, row => (10, row + 1)))
  paint(tab, :water, [(10, 2)])
  tab.type("Name", "Gate")
  tab.type("Rival", "Lilac (keen)")
  tab.type("Weather", "10")
}

// The first of the two lines below the lagoon.
pub fn headline_of(tab: BrowserTab) -> Text {
  [only] = tab.texts(css("#headline")) else panic("the page has one headline")
  only
}

// The race's name and turn, as in "The Nursery · turn 1 of 18".
pub fn title(tab: BrowserTab) -> Text {
  [only] = tab.texts(css("#turn")) else panic("the page has one title")
  only
}

// Each wind in a list, as in "Breeze To the east". For a forecast with fog in it, use `forecast`.
pub fn winds_in(tab: BrowserTab, list: Str) -> List<Text> {
  forces = tab.texts(css("[aria-label='{list}'] strong"))
  List.filled_by(forces.size, i => {
    "{forces[i]} {tab.name_of(css("[aria-label='{list}'] li:nth-child({i + 1}) .vane"))}"
  })
}

pub fn expect_start_of_gate(tab: BrowserTab) {
  wait_for_turn(tab)
  expect title(tab) == "Gate · turn 1 of 18"
  expect winds_in(tab, "Forecast")
    == ["Breeze To the north-east", "Breeze To the east", "Gale To the east"]
  expect tab.texts(css("#detail"))[0].ends_with("Lilac tried 21 shapes and added a bubble.")
  expect tab.texts(css(".standing span")) == ["19 to go · 3 bubbles", "16 to go · 4 bubbles"]
}

// All that each of the forecast's places says, on the screen or to a screen reader.
pub fn forecast(tab: BrowserTab) -> List<Text> {
  places = tab.texts(css(".dashboard li"))
  List.filled_by(places.size, i => {
    labelled = css(".dashboard li:nth-child({i + 1}) [aria-label]")
    if tab.count(labelled) == 0 { places[i] } else { "{places[i]}, {tab.name_of(labelled)}" }
  })
}

// The forecast as The Nursery begins in fog.
pub const first_forecast_in_fog: List<Text> = [
  "Now Breeze 2 wide → 1 cell, To the east",
  "Next Fog",
  "Then Fog",
]

pub fn save_as(tab: BrowserTab, name: Str) {
  tab.type("Name", name)
  tab.click("Save")
}

// The turn, and then how the player and the rival stand.
pub fn position(tab: BrowserTab) -> List<Text> { tab.texts(css("#turn, .standing span")) }
