// A slow, plain model of the game, written from README.md. It has its own geometry, and calls none
// of the program's rules, so that one slip can't be in both. Keep it that way.
import ./chart { cell_at, columns, rows }
import ./gust { Beat }
import ./hex { Cell, Heading }
import ./sea { Sea, Side, Step }
import ./trim { Trim }
import ./wind { Wind }

// `x` counts half cells to the east, and `y` counts rows to the south.
data Spot { x: Int, y: Int }

fn spot_of(cell: Cell) -> Spot { Spot { x: 2 * cell.q + cell.r, y: cell.r } }

fn Spot.cell(self) -> Cell { Cell { q: (@x - @y) / 2, r: @y } }

table offset(heading: Heading) -> (Int, Int) {
  :east       => (2, 0)
  :south_east => (1, 1)
  :south_west => (-1, 1)
  :west       => (-2, 0)
  :north_west => (-1, -1)
  :north_east => (1, -1)
}

table left_and_right(heading: Heading) -> (Heading, Heading) {
  :east       => (:north_east, :south_east)
  :south_east => (:east, :south_west)
  :south_west => (:south_east, :west)
  :west       => (:south_west, :north_west)
  :north_west => (:west, :north_east)
  :north_east => (:north_west, :east)
}

fn Spot.next(self, heading: Heading) -> Spot {
  (x, y) = offset(heading)
  Spot { x: @x + x, y: @y + y }
}

// A loose bubble has no owner. `was_pinched` is about this turn alone.
data Bubble { at: Spot, owner: Side?, has_snail: Bool = false, was_pinched: Bool = false }

// A bubble is known by its position in `bubbles`, which it keeps throughout a gust.
pub type Model { water: Set<Spot>, food: Set<Spot>, bubbles: List<Bubble> }

pub fn Model.of(sea: Sea) -> Model {
  var model = Model { water: Set(), food: Set(), bubbles: [] }
  for row in 0..rows {
    for column in 0..columns {
      cell = cell_at(column, row)
      if sea.chart.ground(cell) is :water | :food { model.water.add(spot_of(cell)) }
      if sea.chart.ground(cell) == :food { model.food.add(spot_of(cell)) }
    }
  }

  model.bubbles = bubbles_in(sea)
  model
}

fn bubbles_in(sea: Sea) -> List<Bubble> {
  var bubbles = sea.loose.map(cell => Bubble { at: spot_of(cell), owner: none })
  for i, cell in sea.player.bubbles {
    bubbles.push(Bubble { at: spot_of(cell), owner: :player, has_snail: i == 0 })
  }

  for i, cell in sea.rival.bubbles {
    bubbles.push(Bubble { at: spot_of(cell), owner: :rival, has_snail: i == 0 })
  }

  bubbles
}

// Each bubble's column and row, with its mark in a sketch. A double is listed twice.
fn listed(bubbles: [Bubble]) -> Text {
  bubbles
    .sorted_by(bubble => (bubble.at.y, bubble.at.x))
    .map(bubble => "{mark(bubble.owner, bubble.has_snail)}{bubble.at.x / 2},{bubble.at.y}")
    .join(" ")
}

table mark(owner: Side?, has_snail: Bool) -> Str {
  some(:player) | true  => "P"
  some(:player) | false => "p"
  some(:rival)  | true  => "R"
  some(:rival)  | false => "r"
  none          | _     => "o"
}

pub fn Model.listing(self) -> Text { listed(@bubbles) }

// What `Model.listing` should be for this sea.
pub fn listing(sea: Sea) -> Text { listed(bubbles_in(sea)) }

fn opponent(side: Side) -> Side {
  if side == :player { :rival } else { :player }
}

fn Model.which(self, is_wanted: fn(Bubble) -> Bool) -> List<Int> {
  List.filled_by(@bubbles.size, i => i).filter(i => is_wanted(@bubbles[i]))
}

fn Model.raft(self, side: Side) -> List<Int> { @which(bubble => bubble.owner == side) }

fn Model.snail(self, side: Side) -> Int {
  @which(bubble => bubble.owner == side and bubble.has_snail)[0]
}

fn Model.bubble_at(self, spot: Spot, among: [Int]) -> Int? {
  among.first_where(i => @bubbles[i].at == spot)
}

// A side's snail, and those bubbles that a chain of `among` leads to from it.
fn Model.chained(self, side: Side, among: [Int]) -> List<Int> {
  var found: List<Int> = [@snail(side)]
  var to_visit = copy found
  while to_visit.pop() is some(i) {
    for heading in Heading.all {
      next = @bubble_at(@bubbles[i].at.next(heading), among) else continue
      if found.has(next) { continue }
      found.push(next)
      to_visit.push(next)
    }
  }

  found
}

fn Model.is_on_rim(self, side: Side, bubble: Int) -> Bool {
  (raft, at) = (@raft(side), @bubbles[bubble].at)
  bubble != @snail(side) and Heading.all.any(heading => @bubble_at(at.next(heading), raft) is none)
}

// Whether a bubble could go in this spot, to join those in `raft`.
fn Model.is_berth(self, spot: Spot, raft: [Int]) -> Bool {
  @water.has(spot)
    and @bubbles.all(bubble => bubble.at != spot)
    and Heading.all.any(heading => @bubble_at(spot.next(heading), raft) is not none)
}

// Returns false if the trim isn't allowed.
pub fn Model.trim(edit self, side: Side, trim: Trim) -> Bool {
  raft = @raft(side)
  match trim {
    :add(to) => {
      if raft.size >= 6 or not @is_berth(spot_of(to), raft) { return false }
      @bubbles.push(Bubble { at: spot_of(to), owner: side })
    }
    :move(from, to) => {
      moved = @bubble_at(spot_of(from), raft) else return false
      rest = @chained(side, raft.filter(i => i != moved))
      if not (@is_on_rim(side, moved) and @is_berth(spot_of(to), rest)) { return false }
      @bubbles[moved].at = spot_of(to)
    }
    :pop(from) => {
      popped = @bubble_at(spot_of(from), raft) else return false
      if not @is_on_rim(side, popped) { return false }
      @bubbles.remove(popped)
    }
  }

  foam = @which(bubble => bubble.owner != opponent(side))
  joined = @chained(side, foam)
  for i in foam {
    @bubbles[i].owner = if joined.has(i) { side } else { none }
  }

  true
}

pub fn Model.course(self, side: Side, wind: Wind) -> List<Heading> {
  (snail, (x, y)) = (@bubbles[@snail(side)].at, offset(wind.heading))
  lanes = Set.of(
    @raft(side).map(i => x * (@bubbles[i].at.y - snail.y) - y * (@bubbles[i].at.x - snail.x))
  ).keys()
  cells = match wind.force {
    :gale => lanes.size
    :breeze => lanes.size - 1
    :light => lanes.size - 2
  }

  if cells <= 0 { return [] }
  var course = List.filled(cells, wind.heading)
  (on_left, on_right) = (lanes.count(lane => lane < 0), lanes.count(lane => lane > 0))
  if on_left >= on_right + 2 { course[0] = left_and_right(wind.heading).0 }
  if on_right >= on_left + 2 { course[0] = left_and_right(wind.heading).1 }
  course
}

// Whether a reef or the shore holds a bubble up, perhaps through a row of those in `among`.
fn Model.is_held_up(self, bubble: Int, heading: Heading, among: [Int]) -> Bool {
  var ahead = @bubbles[bubble].at.next(heading)
  while @bubble_at(ahead, among) is not none { ahead = ahead.next(heading) }
  not @water.has(ahead)
}

// All that would go with a snail in a step. It's none if the snail itself is held up.
fn Model.laden(self, side: Side, heading: Heading) -> List<Int>? {
  foam = @which(bubble => bubble.owner != opponent(side))
  if @is_held_up(@snail(side), heading, foam) { return none }
  @chained(side, foam.filter(i => not @is_held_up(i, heading, foam)))
}

fn Model.runs_into(self, going: [Int], heading: Heading, other: Side) -> Bool {
  in_the_way = @raft(other)
  going.any(i => @bubble_at(@bubbles[i].at.next(heading), in_the_way) is not none)
}

// The bubbles that are `going` move, and are then the whole of that side's raft.
fn Model.carry(edit self, side: Side, going: [Int], heading: Heading) {
  for i in @raft(side) {
    if going.has(i) { continue }
    @bubbles[i].owner = none
    @bubbles[i].was_pinched = true
  }

  for i in going {
    @bubbles[i].owner = side
    @bubbles[i].at = @bubbles[i].at.next(heading)
  }
}

pub fn Model.step(edit self, side: Side, heading: Heading) -> Step {
  going = @laden(side, heading) else return :aground
  if @runs_into(going, heading, opponent(side)) { return :blocked }
  @carry(side, going, heading)
  :moved
}

// Returns false if the rafts aren't hooked, or are jammed.
fn Model.step_as_pair(edit self, heading: Heading) -> Bool {
  all = @which(_ => true)
  if @which(bubble => bubble.owner is not none).any(i => @is_held_up(i, heading, all)) {
    return false
  }

  players = @laden(:player, heading) else return false
  rivals = @laden(:rival, heading) else return false
  if not (@runs_into(players, heading, :rival) and @runs_into(rivals, heading, :player)) {
    return false
  }

  @carry(:player, players.filter(i => not rivals.has(i)), heading)
  @carry(:rival, rivals, heading)
  true
}

fn Model.step_both(edit self, players: Heading?, rivals: Heading?) -> Beat {
  if players is some(heading) and rivals == heading and @step_as_pair(heading) {
    return :steps(:moved, :moved)
  }

  var player: Step? = none, rival: Step? = none
  if rivals is some(heading) { rival = @step(:rival, heading) }
  if players is some(heading) { player = @step(:player, heading) }
  if rivals is some(heading) and rival == :blocked { rival = @step(:rival, heading) }
  :steps(player, rival)
}

fn Model.shove(edit self, side: Side, heading: Heading) -> Bool {
  if @step_as_pair(heading) { return true }
  gives_way = @step(opponent(side), heading) == :moved
  if gives_way { _ = @step(side, heading) }
  gives_way
}

pub fn Model.is_feeding(self, side: Side) -> Bool { @food.has(@bubbles[@snail(side)].at) }

pub fn Model.has_feeder(self) -> Bool { @is_feeding(:player) or @is_feeding(:rival) }

// Spreads out from the snail. It's none if the reefs wall the food off.
pub fn Model.distance_to_food(self, side: Side) -> Int? {
  var reached = Set.of([@bubbles[@snail(side)].at]), distance = 0
  while not reached.has_any(@food) {
    around = reached.keys().flat_map(spot => Heading.all.map(heading => spot.next(heading)))
    further = around.filter(spot => @water.has(spot) and not reached.has(spot))
    if further.is_empty() { return none }
    reached.extend(further)
    distance += 1
  }

  distance
}

fn Model.come_to_rest(edit self, side: Side) {
  foam = @which(bubble => bubble.owner == side or (bubble.owner is none and not bubble.was_pinched))
  for i in @chained(side, foam) { @bubbles[i].owner = side }
}

// A beat of a gust, and the bubbles on each side of it.
pub type Frame { pub beat: Beat, before: List<Bubble>, after: List<Bubble> }

pub fn Frame.listing(self) -> Text { listed(@after) }

pub fn Frame.snail(self, side: Side) -> Cell {
  @after.filter(bubble => bubble.owner == side and bubble.has_snail)[0].at.cell()
}

// Where the bubbles were that a raft lost in this beat, and those that it gained.
pub fn Frame.lost_and_gained(self, side: Side) -> (List<Cell>, List<Cell>) {
  var lost = List<Cell>(), gained = List<Cell>()
  for i, bubble in @before {
    if bubble.owner == side and @after[i].owner != side { lost.push(bubble.at.cell()) }
    if bubble.owner != side and @after[i].owner == side { gained.push(bubble.at.cell()) }
  }

  (lost, gained)
}

pub fn Model.blow(edit self, wind: Wind) -> List<Frame> {
  var before = @bubbles
  var frames = List<Frame>()
  for (beat, after) in @beats(wind) {
    frames.push(Frame { beat, before, after })
    before = after
  }

  frames
}

// Each beat of a gust, with the bubbles after it.
fn Model.beats(edit self, wind: Wind) -> List<(Beat, List<Bubble>)> {
  for edit bubble in @bubbles { bubble.was_pinched = false }
  (players, rivals) = (@course(:player, wind), @course(:rival, wind))
  var beats = List<(Beat, List<Bubble>)>()
  for i in 0..max(players.size, rivals.size) {
    beat = @step_both(players.get(i), rivals.get(i))
    beats.push((beat, @bubbles))
    if @has_feeder() { return beats }

    lead = @raft(:player).size - @raft(:rival).size
    (side, heading) = match beat {
      :steps(some(:blocked), _) if lead > 0 => (Side.player, players[i])
      :steps(_, some(:blocked)) if lead < 0 => (Side.rival, rivals[i])
      else => continue
    }

    if @shove(side, heading) { beats.push((:shove(side), @bubbles)) }
    if @has_feeder() { return beats }
  }

  @come_to_rest(:rival)
  @come_to_rest(:player)
  beats.push((:lull, @bubbles))
  beats
}
