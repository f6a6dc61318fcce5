// The few kinds of stroke that every picture is made of, and the colors that mean something.
import browser
import math { tau }
import ../rules/sight { Sight }
import ./camera { Pixel, Size2 }

pub const player_color = "#4fd8ff"  // The kicker's side, and what the player chooses.
pub const defender_color = "#e5484d"
pub const keeper_color = "#ffc53d"  // The keeper, what she sees and what she guesses.
pub const hidden_color = "#b197fc"
pub const past_color = "#9ca3ab"
pub const dive_color = "#ff8a5c"
pub const night_color = "#070d18"

const line_spacing = 1.2

pub table sight_color(sight: Sight) -> Str {
  :seen   => keeper_color
  :hidden => hidden_color
  :past   => past_color
}

pub data Brush { pen: CanvasRenderingContext2D, size: Size2 }

// Clears a canvas, and gives it a pixel for each of the screen's. It's none if the canvas isn't
// showing.
pub fn Brush.on(canvas: HTMLCanvasElement) -> Brush? {
  size = Size2 { width: F64(canvas.client_width), height: F64(canvas.client_height) }
  if size.width == 0.0 or size.height == 0.0 { return none }
  ratio = min(window.device_pixel_ratio, 2.0)
  width = (size.width * ratio).to_int_clamped(1, 8000)
  height = (size.height * ratio).to_int_clamped(1, 8000)
  if canvas.width != width { canvas.width = width }
  if canvas.height != height { canvas.height = height }

  pen = try canvas.get_context("2d")
  pen.set_transform(ratio, 0, 0, ratio, 0, 0)
  pen.clear_rect(0, 0, size.width, size.height)
  pen.line_cap = :round
  pen.line_join = :round
  Brush { pen, size }
}

pub fn Brush.trace(self, pixels: [Pixel]) {
  @pen.begin_path()
  for pixel in pixels { @pen.line_to(pixel.x, pixel.y) }
}

pub fn Brush.fill(self, pixels: [Pixel], color: Str) {
  @trace(pixels)
  @pen.fill_style = color
  @pen.fill()
}

pub fn Brush.line(self, pixels: [Pixel], color: Str, width: F64) {
  @trace(pixels)
  @pen.stroke_style = color
  @pen.line_width = width
  @pen.stroke()
}

pub fn Brush.dashed_line(self, pixels: [Pixel], color: Str, width: F64) {
  @pen.set_line_dash([width, width * 2.5])
  @line(pixels, color, width)
  @pen.set_line_dash(List<F64>())
}

pub fn Brush.disc(self, at: Pixel, radius: F64, color: Str) { @oval(at, radius, radius, color) }

pub fn Brush.oval(self, at: Pixel, half_width: F64, half_height: F64, color: Str) {
  @pen.begin_path()
  @pen.ellipse(at.x, at.y, half_width, half_height, 0, 0, tau)
  @pen.fill_style = color
  @pen.fill()
}

pub fn Brush.ring(self, at: Pixel, radius: F64, color: Str, width: F64) {
  @pen.begin_path()
  @pen.arc(at.x, at.y, radius, 0, tau)
  @pen.stroke_style = color
  @pen.line_width = width
  @pen.stroke()
}

pub fn Brush.cross(self, at: Pixel, radius: F64, color: Str, width: F64) {
  @line([at.moved(-radius, -radius), at.moved(radius, radius)], color, width)
  @line([at.moved(-radius, radius), at.moved(radius, -radius)], color, width)
}

// Where a label's patch goes, which is as near to `at` as keeps it inside the canvas.
data Patch { x: F64, y: F64, half_width: F64, half_height: F64 }

fn Brush.patch_for(self, text: Str, at: Pixel, height: F64) -> Patch {
  @pen.font = "600 {height}px system-ui, sans-serif"
  var half_width = 0.0
  lines = text.lines()
  for line in lines {
    half_width = max(half_width, @pen.measure_text(line).width / 2.0 + 4.0)
  }

  half_height = height * (F64(lines.size) * line_spacing / 2.0 + 0.1)
  margin = half_height + height * 0.3
  Patch {
    x: max(min(at.x, @size.width - half_width), half_width),
    y: max(min(at.y, @size.height - margin), margin),
    half_width,
    half_height,
  }
}

// Lines of text on a dark patch, so that they can be read on anything.
pub fn Brush.label(self, text: Str, at: Pixel, color: Str, height: F64 = 12.0) {
  Patch { x, y, half_width, half_height } = @patch_for(text, at, height)
  @pen.text_align = :center
  @pen.text_baseline = :middle
  @pen.begin_path()
  @pen.round_rect(x - half_width, y - half_height, half_width * 2.0, half_height * 2.0, 4.0)
  @pen.fill_style = "rgb(7 13 24 / 0.75)"
  @pen.fill()
  @pen.fill_style = color
  lines = text.lines()
  for i, line in lines {
    @pen.fill_text(line, x, y + (F64(i) - F64(lines.size - 1) / 2.0) * line_spacing * height)
  }
}

// Something in a picture that a label shouldn't cover.
pub data Feature { at: Pixel, radius: F64 }

// Writes a label at the first of the places where it's whole and covers none of the features. If
// there's no such place, it writes nothing and returns false.
pub fn Brush.label_if_room(
  self,
  text: Str,
  places: [Pixel],
  features: [Feature],
  color: Str,
  height: F64,
) -> Bool {
  for place in places {
    patch = @patch_for(text, place, height)
    covers_one = features.any(
      it => (it.at.x - patch.x).abs() < patch.half_width + it.radius
        and (it.at.y - patch.y).abs() < patch.half_height + it.radius
    )
    if patch.half_width * 2.0 <= @size.width and not covers_one {
      @label(text, place, color, height: height)
      return true
    }
  }

  false
}

// The same, for a label that has to show. With no room anywhere, it goes at the first place.
pub fn Brush.label_at_best(
  self,
  text: Str,
  places: [Pixel],
  features: [Feature],
  color: Str,
  height: F64,
) {
  if not @label_if_room(text, places, features, color, height) {
    @label(text, places[0], color, height: height)
  }
}

// Shades the canvas from top to bottom.
pub fn Brush.wash(self, top: Str, bottom: Str) {
  shade = @pen.create_linear_gradient(0, 0, 0, @size.height)
  shade.add_color_stop(0, top)
  shade.add_color_stop(1, bottom)
  @pen.fill_style = shade
  @pen.fill_rect(0, 0, @size.width, @size.height)
}

// Tints the edges of the canvas.
pub fn Brush.vignette(self, color: Str) {
  (x, y) = (@size.width / 2.0, @size.height / 2.0)
  shade = @pen.create_radial_gradient(x, y, x.hypot(y) * 0.4, x, y, x.hypot(y))
  shade.add_color_stop(0, "transparent")
  shade.add_color_stop(1, color)
  @pen.fill_style = shade
  @pen.fill_rect(0, 0, @size.width, @size.height)
}
