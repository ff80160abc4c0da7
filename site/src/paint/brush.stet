// A canvas to paint on in the yard's own units, and the few shapes that everything is made of.
import browser
import math { tau }
import ../rules/ground
import ../rules/vector { Vector }

// `zoom` is how much to enlarge things that have to be read, so that they stay legible on a phone.
pub data Brush { pen: CanvasRenderingContext2D, zoom: F64 = 1.0 }

// The zoom for a yard that's drawn this many CSS pixels wide.
pub fn zoom_at(width: F64) -> F64 { (620.0 / max(width, 1.0)).clamp(1.0, 1.7) }

// Clears a canvas, and sizes it to be sharp on this screen.
pub fn Brush.fitted_to(canvas: HTMLCanvasElement) -> Brush? {
  width = F64(canvas.client_width)
  pixels = (width * min(window.device_pixel_ratio, 2.5)).to_int_clamped(1, 2000)
  try Brush.sized(canvas, pixels, zoom_at(width))
}

pub fn Brush.sized(canvas: HTMLCanvasElement, pixels: Int, zoom: F64) -> Brush? {
  pen = try canvas.get_context("2d")
  if canvas.width != pixels or canvas.height != pixels {
    canvas.width = pixels
    canvas.height = pixels
  }

  scale = F64(pixels) / ground.side
  pen.set_transform(scale, 0, 0, scale, 0, 0)
  pen.clear_rect(0, 0, ground.side, ground.side)
  pen.line_cap = :round
  pen.line_join = :round
  Brush { pen, zoom }
}

pub fn Brush.faded(self, opacity: F64, paint: fn()) {
  @pen.save()
  @pen.global_alpha = @pen.global_alpha * opacity.clamp(0.0, 1.0)
  paint()
  @pen.restore()
}

// Leaves all that's been painted so far with this share of its opacity.
pub fn Brush.dim(self, share: F64) {
  @pen.save()
  @pen.global_composite_operation = :destination_in
  @pen.fill_style = "rgb(0 0 0 / {share})"
  @pen.fill_rect(0, 0, ground.side, ground.side)
  @pen.restore()
}

// Paints with the origin at `place`, turned by `angle`, and zoomed.
pub fn Brush.at(self, place: Vector, angle: F64, paint: fn()) {
  @pen.save()
  @pen.translate(place.x, place.y)
  @pen.rotate(angle)
  @pen.scale(@zoom, @zoom)
  paint()
  @pen.restore()
}

pub fn Brush.disc(self, center: Vector, radius: F64, color: Str) {
  @oval(center, radius, radius, color)
}

pub fn Brush.oval(self, center: Vector, across: F64, down: F64, color: Str) {
  @pen.fill_style = color
  @pen.begin_path()
  @pen.ellipse(center.x, center.y, across, down, 0, 0, tau)
  @pen.fill()
}

pub fn Brush.ring(self, center: Vector, radius: F64, width: F64, color: Str) {
  @pen.stroke_style = color
  @pen.line_width = width
  @pen.begin_path()
  @pen.arc(center.x, center.y, radius, 0, tau)
  @pen.stroke()
}

pub fn Brush.line(self, points: [Vector], width: F64, color: Str) {
  @pen.stroke_style = color
  @pen.line_width = width
  @outline(points)
  @pen.stroke()
}

// A line with an open arrowhead at its end.
pub fn Brush.arrow(self, points: [Vector], width: F64, color: Str) {
  [.., before, tip] = points else return
  back = (before - tip).with_length(7.0)
  @line(points, width, color)
  @line([tip + back + back.turned() * 0.8, tip, tip + back - back.turned() * 0.8], width, color)
}

pub fn Brush.write(self, text: Str, center: Vector, size: F64, color: Str) {
  @pen.font = "700 {size}px system-ui, sans-serif"
  @pen.text_align = :center
  @pen.text_baseline = :middle
  @pen.fill_style = color
  @pen.fill_text(text, center.x, center.y)
}

pub fn Brush.shape(self, corners: [Vector], color: Str) {
  @pen.fill_style = color
  @outline(corners)
  @pen.fill()
}

fn Brush.outline(self, points: [Vector]) {
  @pen.begin_path()
  for point in points { @pen.line_to(point.x, point.y) }
}

pub fn xy(x: F64, y: F64) -> Vector { Vector { x, y } }
