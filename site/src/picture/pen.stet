// The few strokes that the whole picture is made of.
import browser
import math { tau }
import ./layout { Point, Screen }

pub data Pen { context: CanvasRenderingContext2D, screen: Screen }

// The size that a canvas needs, for its lines to be sharp.
pub fn screen_of(canvas: HTMLCanvasElement) -> Screen {
  ratio = min(window.device_pixel_ratio, 2.0)
  Screen {
    width: (F64(canvas.client_width) * ratio).round(),
    height: (F64(canvas.client_height) * ratio).round(),
  }
}

// Wipes a canvas, and returns a pen that draws on it in the layout's units.
pub fn Pen.on_blank(canvas: HTMLCanvasElement) -> Pen? {
  context = try canvas.get_context("2d")
  screen = screen_of(canvas)
  if F64(canvas.width) != screen.width or F64(canvas.height) != screen.height {
    canvas.width = try screen.width.to_int()
    canvas.height = try screen.height.to_int()
  }

  context.reset_transform()
  context.clear_rect(0, 0, screen.width, screen.height)
  scale = screen.scale()
  if screen.is_upright() {
    context.set_transform(0, -scale, scale, 0, 0, screen.height)
  } else {
    context.scale(scale, scale)
  }

  context.line_cap = :round
  context.line_join = :round
  Pen { context, screen }
}

// Paints a small picture that never changes.
pub fn paint_once(canvas: HTMLCanvasElement, paint: fn(Pen)) {
  // The canvas has no size until its dialog has opened.
  _ = await Window.next_frame()
  if Pen.on_blank(canvas) is some(pen) { paint(pen) }
}

// Calls `draw` with the origin moved to `point`.
pub fn Pen.at(
  self,
  point: Point,
  draw: fn(),
  turn: F64 = 0.0,
  size: F64 = 1.0,
  opacity: F64 = 1.0,
) {
  @context.save()
  @context.translate(point.x, point.y)
  @context.rotate(turn)
  @context.scale(size, size)
  @context.global_alpha = @context.global_alpha * opacity
  draw()
  @context.restore()
}

pub fn Pen.fill(self, color: Str) {
  @context.fill_style = color
  @context.fill()
}

pub fn Pen.stroke(self, color: Str, width: F64, is_dashed: Bool = false) {
  @context.stroke_style = color
  @context.line_width = width
  if is_dashed { @context.set_line_dash([0.1, 0.12]) }
  @context.stroke()
  if is_dashed { @context.set_line_dash(List<F64>()) }
}

// Begins a path of circles, to fill or stroke. Where they overlap, they're filled just once.
pub fn Pen.circles(self, centers: [Point], radius: F64) {
  @context.begin_path()
  for point in centers {
    @context.move_to(point.x + radius, point.y)
    @context.arc(point.x, point.y, radius, 0, tau)
  }
}

pub fn Pen.disc(self, center: Point, radius: F64, color: Str) {
  @circles([center], radius)
  @fill(color)
}

pub fn Pen.ring(self, center: Point, radius: F64, color: Str, width: F64, is_dashed: Bool = false) {
  @circles([center], radius)
  @stroke(color, width, is_dashed: is_dashed)
}

// A disc that shades from one color in its middle to another at its edge.
pub fn Pen.glow(self, center: Point, radius: F64, inner: Str, outer: Str) {
  shading =
    @context.create_radial_gradient(center.x, center.y, radius * 0.3, center.x, center.y, radius)
  shading.add_color_stop(0, inner)
  shading.add_color_stop(1, outer)
  @circles([center], radius)
  @context.fill_style = shading
  @context.fill()
}

pub fn Pen.line(self, points: [Point], color: Str, width: F64, is_dashed: Bool = false) {
  @context.begin_path()
  for point in points { @context.line_to(point.x, point.y) }
  @stroke(color, width, is_dashed: is_dashed)
}

// Writes a word this far above the origin, the right way up on any screen.
pub fn Pen.label(self, word: Str, rise: F64, color: Str) {
  // Browsers won't draw a font that's under a pixel high, so this scales a large one down.
  @at(
    layout.origin,
    turn: if @screen.is_upright() { tau / 4.0 } else { 0.0 },
    size: 0.01,
    draw: () => {
      @context.font = "800 44px system-ui, sans-serif"
      @context.text_align = :center
      @context.line_width = 11
      @context.stroke_style = "#071a2e"
      @context.stroke_text(word, 0, -rise * 100.0)
      @context.fill_style = color
      @context.fill_text(word, 0, -rise * 100.0)
    },
  )
}
