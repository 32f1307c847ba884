// Paints pictures off the screen, to get their pixels. It stacks the layers as drawing.stet does.
import browser
import ./basket
import ./chalk { Mark, Tint }
import ./picture { Picture }
import ./point { poster_size }
import ./scenery

pub const pixels_across = 720

type Pen = OffscreenCanvasRenderingContext2D

pub type Camera { slate: Pen, weave: Pen, pen: Pen }

// This is none if the browser won't give a canvas.
pub fn Camera.set_up() -> Camera? {
  (slate, weave) = (try new_pen(), try new_pen())
  slate.fill_style = css_color(:slate)
  slate.fill_rect(0, 0, poster_size, poster_size)
  paint(slate, scenery.slate())
  paint(weave, scenery.empty_basket())
  Camera { slate, weave, pen: try new_pen() }
}

// Returns the red, green, blue and opacity of each pixel.
pub fn Camera.photograph(self, picture: Picture) -> List<u8> {
  @pen.draw_image(@slate.canvas, 0, 0, poster_size, poster_size)

  @pen.save()
  @pen.translate(picture.basket_at.x, picture.basket_at.y)
  @pen.rotate(basket.tilt(picture.basket_at))
  @pen.translate(-basket.rest.x, -basket.rest.y)
  @pen.draw_image(@weave.canvas, 0, 0, poster_size, poster_size)
  paint(@pen, picture.flour)
  @pen.restore()

  paint(@pen, picture.crumbs)
  paint(@pen, picture.notes)
  @pen.get_image_data(0, 0, pixels_across, pixels_across).data.list()
}

fn new_pen() -> Pen? {
  pen = try OffscreenCanvas(pixels_across, pixels_across)
    .get_context("2d", will_read_frequently: true)
  scale = F64(pixels_across) / F64(poster_size)
  pen.scale(scale, scale)
  pen.line_join = :round
  pen
}

fn paint(pen: Pen, marks: [Mark]) {
  for mark in marks {
    pen.stroke_style = css_color(mark.color, opacity: mark.opacity)
    pen.line_width = mark.width
    pen.line_cap = if mark.has_round_ends { :round } else { :butt }
    pen.set_line_dash(mark.dashes)
    pen.stroke(Path2D(mark.path))
  }
}

fn css_color(tint: Tint, opacity: F64 = 1.0) -> Text {
  "rgb({tint.red} {tint.green} {tint.blue} / {opacity})"
}
