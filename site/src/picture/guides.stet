// The marks that help the player to choose a trim.
import browser
import math { tau }
import ../hand { Hand }
import ../rules/passage { Passage }
import ../rules/sea { Sea, Side }
import ../rules/wind { Sail }
import ./creatures { draw_loose_bubble, tint_of }
import ./layout { Point, angle, center, lane_width }
import ./pen { Pen }

pub const danger = "#ff5d73"

// `sea` is how things stand, and `outlook` is what would follow from the trim that's in `hand`.
pub data Guides { sea: Sea, hand: Hand, outlook: Passage, time: F64 }

pub fn Guides.draw_under_rafts(self, pen: Pen) {
  @draw_lanes(pen)
  for side in Side.all { @draw_destination(pen, side) }
}

pub fn Guides.draw_over_rafts(self, pen: Pen) {
  for berth in @hand.berths(@sea) {
    if @hand.aim != berth {
      pen.ring(center(berth), 0.17 + (@time * 3.0).sin() * 0.015, "#ffffffd0", 0.04)
    }
  }

  @draw_courses(pen)
  @draw_hand(pen)
}

// An arrow for each snail, and a cross wherever a bubble would be pinched off.
pub fn Guides.draw_courses(self, pen: Pen) {
  for side in Side.all {
    draw_track(pen, @outlook.track(side).map(cell => center(cell)), tint_of(side).line)
  }

  for leg in @outlook.legs {
    for bubble in leg.lost(:player) + leg.lost(:rival) { draw_cross(pen, center(bubble)) }
  }
}

// One band of wind for each lane that the player's raft catches.
fn Guides.draw_lanes(self, pen: Pen) {
  (raft, wind) = (@outlook.start.player, @outlook.wind)
  sail = Sail.of(raft, wind.heading)
  (back, length) = (-3.0, 7.5 + F64(sail.push(wind.force)))
  pen.at(center(raft.snail()), turn: angle(wind.heading), draw: () => {
    fading = pen.context.create_linear_gradient(back, 0, back + length, 0)
    fading.add_color_stop(0, "#bfeaff00")
    fading.add_color_stop(0.4, "#bfeaff2c")
    fading.add_color_stop(1, "#bfeaff00")
    pen.context.fill_style = fading
    for lane in -sail.left..=sail.right {
      pen.context.fill_rect(back, (F64(lane) - 0.45) * lane_width, length, 0.9 * lane_width)
    }
  })
}

fn Guides.draw_destination(self, pen: Pen, side: Side) {
  bubbles = @outlook.end.raft(side).bubbles.map(bubble => center(bubble))
  pen.circles(bubbles, 0.5)
  pen.fill(if side == :player { "#b493ff48" } else { "#ffc26614" })
  pen.stroke("{tint_of(side).line}a0", 0.03, is_dashed: true)
}

fn draw_track(pen: Pen, stops: [Point], color: Str) {
  if stops.size < 2 { return }

  // The line starts clear of the snail.
  path = [stops[0].toward(stops[1], 0.62)] + stops[1..]
  (before, tip) = (stops[stops.size - 2], stops[stops.size - 1])
  back = (before.y - tip.y).atan2(before.x - tip.x)
  arrow = path + [tip.along(back - 0.6, 0.26), tip, tip.along(back + 0.6, 0.26)]
  pen.line(arrow, "#071a2eaa", 0.16)
  pen.line(arrow, color, 0.08)
}

fn draw_cross(pen: Pen, at: Point) {
  arms = [1.0, 3.0, 5.0, 7.0].flat_map(eighths => [at, at.along(eighths * tau / 8.0, 0.2)])
  pen.line(arms, "#2a0712", 0.16)
  pen.line(arms, danger, 0.09)
}

fn Guides.draw_hand(self, pen: Pen) {
  trim = @hand.trim(@sea)
  if @hand.held is some(held) {
    pen.ring(
      center(held),
      0.48,
      if trim is some(:pop(_)) { danger } else { tint_of(:player).line },
      0.05,
      is_dashed: true,
    )
    if trim is not some(:move(_, _)) {
      draw_loose_bubble(pen, center(@hand.aim else held), tint: tint_of(:player))
    }
  }

  aim = @hand.aim else return
  is_live = trim is not none or @sea.player.has_on_rim(aim)
  pen.ring(center(aim), 0.57, if is_live { "white" } else { "#ffffff55" }, 0.05)
}
