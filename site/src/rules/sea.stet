// Where every bubble is. Only this file can change that, and it does so one trim or one step at a
// time, so its claims hold throughout a race.
import ./cells { all_but, are_apart, are_distinct, filter_has_no_double, has_double, parts_add_up }
import ./chart { Chart, columns }
import ./hex { Cell, Heading }
import ./raft { Raft, holds_all_of }
import ./trim { Trim }

pub type Side = player | rival

pub fn Side.other(self) -> Side {
  if self == :player { :rival } else { :player }
}

pub type Sea {
  pub readonly chart: Frozen<Chart>,
  pub readonly player: Raft,
  pub readonly rival: Raft,
  pub readonly loose: List<Cell>,
}
  // A raft never overlaps the other raft, or a loose bubble.
  claim every bubble in @player.bubbles { not @rival.bubbles.has(bubble) }
  claim every bubble in @loose {
    not @player.bubbles.has(bubble) and not @rival.bubbles.has(bubble)
  }
  // No two loose bubbles share a cell.
  claim are_distinct(@loose)
  // Nothing floats on a reef or on the shore.
  claim every bubble in @player.bubbles { @chart.is_open(bubble) }
  claim every bubble in @rival.bubbles { @chart.is_open(bubble) }
  claim every bubble in @loose { @chart.is_open(bubble) }

// Returns none if anything overlaps, or isn't afloat.
pub fn Sea.of(
  take chart: Chart,
  take player: Raft,
  take rival: Raft,
  take loose: List<Cell>,
) -> Sea? {
  if not are_apart(player.bubbles, rival.bubbles) { return none }
  if not (are_apart(loose, player.bubbles) and are_apart(loose, rival.bubbles)) { return none }
  if has_double(loose) { return none }
  if not (player.bubbles + rival.bubbles + loose).all(cell => chart.is_open(cell)) { return none }
  Sea { chart: Frozen.of(chart), player, rival, loose }
}

pub fn Sea.raft(self, side: Side) -> read Raft {
  if side == :player { @player } else { @rival }
}

pub fn Sea.is_vacant(self, cell: Cell) -> Bool {
  @chart.is_open(cell) and not (@player.has(cell) or @rival.has(cell) or @loose.has(cell))
}

pub spec fn Sea.has_bubble(self, cell: Cell) -> Bool {
  @player.has(cell) or @rival.has(cell) or @loose.has(cell)
}

// Those of both rafts, and the loose ones.
pub spec fn Sea.bubble_count(self) -> Int { @player.size() + @rival.size() + @loose.size }

pub fn Sea.distance_to_food(self, side: Side) -> Int {
  @chart.distance_to_food(@raft(side).snail())
}

pub fn Sea.is_feeding(self, side: Side) -> Bool { @chart.ground(@raft(side).snail()) == :food }

pub fn Sea.has_feeder(self) -> Bool { @is_feeding(:player) or @is_feeding(:rival) }

// Whatever hung from a bubble that's taken away floats loose, and loose bubbles that touch the raft
// join it. Returns false if the trim isn't allowed.
pub fn Sea.trim(edit self, side: Side, trim: Trim) -> Bool {
  claim result == trim.is_allowed(old self, side)
  claim if not result { identical(self, old self) }
  claim @raft(side).snail() == old @raft(side).snail()
  claim @raft(side.other()) == old @raft(side.other())

  // Just one bubble is added, moved or popped. Every other stays in its cell.
  claim if result { @bubble_count() == old @bubble_count() + trim.growth() }
  claim if result {
    every cell: Cell {
      @has_bubble(cell) == match trim {
        :add(to) => cell == to or (old self).has_bubble(cell)
        :move(from, to) => cell == to or (cell != from and (old self).has_bubble(cell))
        :pop(from) => cell != from and (old self).has_bubble(cell)
      }
    }
  }

  // The raft is then all that's connected to its snail.
  claim if result {
    every bubble in @loose { not @raft(side).touches(bubble) }
  }

  if not trim.is_allowed(self, side) { return false }
  foam = @trimmed_foam(side, trim)
  raft = Raft(@raft(side).snail(), foam)
  @replace(side, raft, left_over(foam, raft))
  true
}

fn Sea.trimmed_foam(self, side: Side, trim: Trim) -> List<Cell> {
  proved require trim.is_allowed(self, side)
  claim are_distinct(result)
  claim result.size == @raft(side).size() + @loose.size + trim.growth()
  claim result.has(@raft(side).snail())
  claim every cell: Cell {
    result.has(cell)
      == (trim.placed() == cell
        or @loose.has(cell)
        or (@raft(side).has(cell) and trim.taken() != cell))
  }

  var foam = all_but(@raft(side).bubbles, trim.taken()) + @loose
  if trim.placed() is some(bubble) { foam.push(bubble) }
  foam
}

// The foam that a raft which was made from it didn't use.
fn left_over(foam: [Cell], raft: Raft) -> List<Cell> {
  proved require are_distinct(foam)
  proved require every bubble in raft.bubbles { foam.has(bubble) }
  claim are_distinct(result)
  claim result.size == foam.size - raft.size()
  claim every cell: Cell { result.has(cell) == (foam.has(cell) and not raft.has(cell)) }

  rest = foam.filter(bubble => not raft.has(bubble))
  proof filter_has_no_double(foam, bubble => not raft.has(bubble))
  proof parts_add_up(foam, raft.bubbles, rest)
  rest
}

// Whether a line of foam runs all the way from this cell to a reef or the shore.
fn is_snagged(chart: Chart, foam: [Cell], cell: Cell, heading: Heading) -> Bool {
  decreases max(3 * columns - cell.q * heading.q - cell.r * heading.r, 0)

  not chart.is_open(cell)
    or (foam.has(cell) and is_snagged(chart, foam, cell.toward(heading), heading))
}

// The bubbles that can go with a snail.
fn free_part(chart: Chart, foam: [Cell], raft: Raft, heading: Heading) -> Raft {
  proved require every bubble in raft.bubbles { foam.has(bubble) }
  proved require not is_snagged(chart, foam, raft.snail(), heading)
  spec is_clear = every bubble in raft.bubbles { not is_snagged(chart, foam, bubble, heading) }
  claim if is_clear {
    every bubble in raft.bubbles { result.has(bubble) }
  }

  claim result.snail() == raft.snail()
  claim every bubble in result.bubbles {
    foam.has(bubble) and chart.is_open(bubble.toward(heading))
  }

  // None of them is snagged, and they touch no other that's free.
  claim every bubble in result.bubbles { not is_snagged(chart, foam, bubble, heading) }
  claim every bubble in foam {
    if result.touches(bubble) and not result.has(bubble) {
      is_snagged(chart, foam, bubble, heading)
    }
  }

  // None of them is behind a bubble that stays.
  claim every bubble in result.bubbles {
    if foam.has(bubble.toward(heading)) { result.has(bubble.toward(heading)) }
  }

  part = Raft(raft.snail(), foam.filter(bubble => not is_snagged(chart, foam, bubble, heading)))
  proof if is_clear { holds_all_of(part, raft, raft.size()) }
  part
}

spec fn Sea.snags(self, side: Side, bubble: Cell, heading: Heading) -> Bool {
  is_snagged(@chart, @foam(side), bubble, heading)
}

spec fn Sea.has_snag(self, side: Side, heading: Heading) -> Bool {
  any bubble in @raft(side).bubbles { is_snagged(@chart, @foam(side), bubble, heading) }
}

// All that could go with a snail.
fn Sea.foam(self, side: Side) -> List<Cell> {
  claim are_distinct(result)
  claim every cell: Cell {
    result.has(cell) == (@raft(side).has(cell) or @loose.has(cell))
  }

  @raft(side).bubbles + @loose
}

// Whether its snail is free, and the other raft is clear of all that could go with it.
pub spec fn Sea.has_clear_step(self, side: Side, heading: Heading) -> Bool {
  not is_snagged(@chart, @foam(side), @raft(side).snail(), heading)
    and every bubble in @foam(side) { not @raft(side.other()).has(bubble.toward(heading)) }
}

pub type Step = moved | aground | blocked

// Moves a raft by one cell. It takes along the loose bubbles that it touches, and leaves behind
// those that are snagged, with any that hung from them.
pub fn Sea.step(edit self, side: Side, heading: Heading) -> Step {
  spec before = old @raft(side)
  claim if result != :moved { identical(self, old self) }
  claim @raft(side.other()) == old @raft(side.other())

  // The raft is rigid: each of its bubbles has come one cell, the same way as its snail.
  claim if result == :moved { @raft(side).snail() == before.snail().toward(heading) }
  claim if result == :moved {
    every bubble in @raft(side).bubbles {
      any source in before.bubbles + old @loose { bubble == source.toward(heading) }
    }
  }

  // It runs aground just if its snail is snagged. Otherwise a snagged bubble is left loose, and a
  // free one goes if it touches any that go.
  claim (result == :aground) == (old self).snags(side, before.snail(), heading)
  claim if result == :moved {
    every bubble in old @foam(side) {
      if (old self).snags(side, bubble, heading) { @loose.has(bubble) }
    }
  }

  claim if result == :moved {
    every bubble in @loose {
      if @raft(side).touches(bubble.toward(heading)) { (old self).snags(side, bubble, heading) }
    }
  }

  // Nothing is left behind unless something is snagged.
  claim if result == :moved and not old @has_snag(side, heading) {
    every bubble in before.bubbles { @raft(side).has(bubble.toward(heading)) }
  }

  // No bubble appears or vanishes, and those that are left behind stay where they were.
  claim @bubble_count() == old @bubble_count()
  claim if result == :moved {
    every bubble in before.bubbles + old @loose {
      @raft(side).has(bubble.toward(heading)) or @loose.has(bubble)
    }
  }

  // In clear water a raft doesn't run aground, and once it has gone, the other can follow.
  claim if old @has_clear_step(side, heading) { result == :moved }
  claim if not old @is_jammed(heading) {
    result == :blocked or (result == :moved and @has_clear_step(side.other(), heading))
  }

  spec start = self
  snail = @raft(side).snail()
  foam = @foam(side)
  proof if not start.is_jammed(heading) { no_new_snag(start, foam, snail, heading) }
  if is_snagged(@chart, foam, snail, heading) { return :aground }

  leaving = free_part(@chart, foam, @raft(side), heading)
  arrived = leaving.shifted(heading)
  prove every bubble in leaving.bubbles { not @raft(side.other()).has(bubble) }
  if not are_apart(arrived.bubbles, @raft(side.other()).bubbles) { return :blocked }

  @replace(side, arrived, left_over(foam, leaving))
  prove every bubble in @loose { foam.has(bubble) and not leaving.has(bubble) }
  prove every bubble in @loose {
    if @raft(side).touches(bubble.toward(heading)) { leaving.touches(bubble) }
  }

  prove every bubble in leaving.bubbles {
    not @raft(side.other()).has(bubble) and not @loose.has(bubble)
  }

  prove every bubble in @foam(side.other()) { not leaving.has(bubble) }
  proof if not start.is_jammed(heading) {
    no_new_snag(start, @foam(side.other()), @raft(side.other()).snail(), heading)
  }

  :moved
}

// Whether a reef or the shore would hold up any bubble of either raft. It's enough to look through
// loose bubbles, since a line that's held up has a foremost bubble that's a raft's.
pub fn Sea.is_jammed(self, heading: Heading) -> Bool {
  @player.bubbles.any(bubble => is_snagged(@chart, @loose, bubble.toward(heading), heading))
    or @rival.bubbles.any(bubble => is_snagged(@chart, @loose, bubble.toward(heading), heading))
}

// Unless the rafts are jammed, counting their bubbles as foam snags nothing more.
proof fn no_new_snag(sea: Sea, foam: [Cell], cell: Cell, heading: Heading) {
  require not sea.is_jammed(heading) and not is_snagged(sea.chart, sea.loose, cell, heading)
  require every bubble in foam { not sea.is_vacant(bubble) }
  claim not is_snagged(sea.chart, foam, cell, heading)
  decreases max(3 * columns - cell.q * heading.q - cell.r * heading.r, 0)

  if foam.has(cell) { no_new_snag(sea, foam, cell.toward(heading), heading) }
}

// Moves both rafts by one cell at once. They take along the loose bubbles that they touch, and the
// rival gets a piece that both touch. Returns false if they're jammed.
pub fn Sea.step_together(edit self, heading: Heading) -> Bool {
  claim result == not old @is_jammed(heading)
  claim if not result { identical(self, old self) }

  // Each raft is rigid, keeps all of its bubbles, and gains only loose ones.
  claim if result {
    every side: Side {
      @raft(side).snail() == (old self).raft(side).snail().toward(heading)
    }
  }

  claim if result {
    every side: Side {
      every bubble in (old self).raft(side).bubbles { @raft(side).has(bubble.toward(heading)) }
    }
  }

  claim if result {
    every side: Side {
      every bubble in @raft(side).bubbles {
        any source in (old self).raft(side).bubbles + old @loose {
          bubble == source.toward(heading)
        }
      }
    }
  }

  // No bubble appears, and no loose one vanishes.
  claim @bubble_count() == old @bubble_count()
  claim every bubble in old @loose {
    @loose.has(bubble) or @player.has(bubble.toward(heading)) or @rival.has(bubble.toward(heading))
  }

  if @is_jammed(heading) { return false }
  free = @loose.filter(bubble => not is_snagged(@chart, @loose, bubble, heading))
  rival = @rival.joined(free)
  player = @player.joined(free.filter(bubble => not rival.has(bubble)))
  @loose = left_over(@player.bubbles + left_over(@foam(:rival), rival), player)

  // Each loose bubble stays, or has joined a raft.
  prove every bubble in old @loose {
    @loose.has(bubble) or player.has(bubble) or rival.has(bubble)
  }

  // Nothing that goes is behind a bubble that stays.
  prove every bubble in rival.bubbles {
    not is_snagged(@chart, old @loose, bubble.toward(heading), heading)
  }

  prove every bubble in player.bubbles {
    not is_snagged(@chart, old @loose, bubble.toward(heading), heading)
  }

  prove every bubble in rival.bubbles { not @loose.has(bubble.toward(heading)) }
  prove every bubble in player.bubbles { not @loose.has(bubble.toward(heading)) }
  @rival = rival.shifted(heading)
  @player = player.shifted(heading)
  true
}

// Joins to a raft the loose bubbles that touch it, apart from those in `except`.
pub fn Sea.collect(edit self, side: Side, except: [Cell]) {
  claim @raft(side).snail() == old @raft(side).snail()
  claim @raft(side.other()) == old @raft(side.other())

  // No bubble appears, vanishes or moves, and the raft keeps its own.
  claim @bubble_count() == old @bubble_count()
  claim every cell: Cell { @has_bubble(cell) == (old self).has_bubble(cell) }
  claim every bubble in (old self).raft(side).bubbles { @raft(side).has(bubble) }

  // The exceptions stay loose, and no other bubble that touches the raft does.
  claim every bubble in old @loose {
    if except.has(bubble) { @loose.has(bubble) }
  }

  claim every bubble in @loose { except.has(bubble) or not @raft(side).touches(bubble) }

  if not @loose.any(bubble => @raft(side).touches(bubble)) { return }
  raft = @raft(side).joined(@loose.filter(bubble => not except.has(bubble)))
  @replace(side, raft, left_over(@foam(side), raft))
}

fn Sea.replace(edit self, side: Side, take raft: Raft, take loose: List<Cell>) {
  proved require every bubble in raft.bubbles {
    @chart.is_open(bubble) and not @raft(side.other()).has(bubble)
  }

  proved require every bubble in loose {
    @chart.is_open(bubble) and not @raft(side.other()).has(bubble)
  }

  proved require every bubble in loose { not raft.has(bubble) }
  proved require are_distinct(loose)

  if side == :player { @player = raft } else { @rival = raft }
  @loose = loose
}
