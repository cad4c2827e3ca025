// The slime's body.
import browser
import ../rules/skin { Skin }
import ../rules/slime { Slime }
import ../rules/vector { Vector }
import ./ink { Pen, at }

// Traces a smooth curve through the middles of the skin's edges.
pub fn trace_skin(pen: Pen, skin: Skin) {
  pen.begin_path()
  start = skin.point(-1).mix(skin.point(0), 0.5)
  pen.move_to(start.x, start.y)
  for i, point in skin.points {
    middle = point.mix(skin.point(i + 1), 0.5)
    pen.quadratic_curve_to(point.x, point.y, middle.x, middle.y)
  }

  pen.close_path()
}

pub fn draw_body(pen: Pen, slime: Slime) {
  heart = slime.heart
  ink.glow(pen, heart, 250.0, "110 255 130", 0.2)

  flesh = pen.create_radial_gradient(heart.x - 15.0, heart.y - 20.0, 10, heart.x, heart.y, 125)
  flesh.add_color_stop(0, "rgb(40 170 110 / 0.42)")
  flesh.add_color_stop(0.65, "rgb(50 195 90 / 0.52)")
  flesh.add_color_stop(1, "rgb(120 235 80 / 0.68)")
  trace_skin(pen, slime.skin)
  pen.fill_style = flesh
  pen.fill()

  // Only the inner half of each stroke shows, which makes the jelly look thick at its rim.
  pen.save()
  pen.clip()
  for width in [34.0, 20.0, 9.0] { ink.stroke(pen, width, "rgb(170 255 120 / 0.13)") }

  pen.restore()
  ink.stroke(pen, 2.5, "#c4ff8f")
}

// A wet highlight, just inside whichever parts of the skin face the top left.
pub fn draw_shine(pen: Pen, skin: Skin) {
  light = at(-0.6, -0.8)
  for i in 0..skin.points.size {
    (from, to) = (inset(skin, i), inset(skin, i + 1))
    lit = (from - to).across().unit().dot(light)
    if lit > 0.86 and skin.surrounds(from) {
      ink.line(pen, [from, to], 0.5 + (lit - 0.86) * 38.0, "#e6ffd6")
    }
  }
}

fn inset(skin: Skin, index: Int) -> Vector {
  skin.point(index) + (skin.point(index + 2) - skin.point(index - 2)).across().unit() * 11.0
}
