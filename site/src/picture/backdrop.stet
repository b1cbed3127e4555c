// Draws what never moves: a winter dusk, and the layers of rock under the snow.
import browser
import ./camera { Point }
import ./ink { Pen, at, noise }

// The landscape is drawn for a sky of this height, and then scaled to the one that there is.
const horizon = 200.0

pub fn draw(pen: Pen, width: F64, height: F64, ground: F64, hue: F64) {
  zoom = ground / horizon
  pen.save()
  pen.scale(zoom, zoom)
  draw_landscape(pen, width / zoom)
  pen.restore()
  fill_below(pen, wavy_line(width, ground - 14.0 * zoom, 4.0 * zoom, 5), height, "#f1f5ff")
  fill_below(pen, wavy_line(width, ground + 5.0, 2.0, 6), height, "#c3d0ee")
  draw_strata(pen, width, height, ground, hue)
}

fn draw_landscape(pen: Pen, width: F64) {
  draw_sky(pen, width)
  draw_ridge(pen, width, rise: 78.0, salt: 1, color: "#5d5f93")
  draw_ridge(pen, width, rise: 44.0, salt: 2, color: "#444d7e")
  for i in 0..count_across(width, 46.0) {
    x = noise(i, 3) * width
    if (x - width / 2.0).abs() > 150.0 { draw_pine(pen, x, 30.0 + 36.0 * noise(i, 4)) }
  }
}

fn draw_sky(pen: Pen, width: F64) {
  dusk = pen.create_linear_gradient(0, 0, 0, horizon)
  dusk.add_color_stop(0, "#141a3c")
  dusk.add_color_stop(0.5, "#43437c")
  dusk.add_color_stop(0.9, "#e59f92")
  pen.fill_style = dusk
  pen.fill_rect(0, 0, width, horizon)
  for i in 0..count_across(width, 14.0) {
    star = at(noise(i, 7) * width, noise(i, 8) * horizon * 0.55)
    ink.disc(pen, star, 0.4 + 0.7 * noise(i, 9), "rgb(255 255 255 / {0.7 * noise(i, 10)})")
  }

  moon = at(width / 2.0 + 250.0, 58.0)
  ink.glow(pen, moon, 64.0, "255 240 210", 0.3)
  ink.disc(pen, moon, 16.0, "#fff4dc")
}

fn draw_ridge(pen: Pen, width: F64, rise: F64, salt: Int, color: Str) {
  peaks = List.filled_by(count_across(width, 48.0), i => {
    swell = 0.5 + 0.5 * (F64(i) * 0.8 + F64(salt) * 2.0).sin()
    at(F64(i) * 48.0, horizon - 14.0 - rise * (0.6 * swell + 0.4 * noise(i, salt)))
  })

  fill_below(pen, peaks, horizon, color)
}

fn draw_pine(pen: Pen, x: F64, height: F64) {
  for tier in 0..3 {
    base = horizon - 10.0 - height * 0.26 * F64(tier)
    spread = height * (0.28 - 0.065 * F64(tier))
    top = at(x, base - height * 0.46)
    ink.polygon(pen, [at(x - spread, base), top, at(x + spread, base)], "#1d2c48")
    ink.polygon(pen, [top, at(x + spread, base), at(x + spread * 0.4, base - 3.0)], "#aebde2")
  }
}

fn draw_strata(pen: Pen, width: F64, height: F64, ground: F64, hue: F64) {
  for layer in 0..count_across(height - ground, 64.0) {
    top = ground + 17.0 + F64(layer) * 64.0
    lightness = max(17.0 - F64(layer) * 0.7, 9.0) + F64(layer % 2) * 1.8
    tint = hue + 30.0 * noise(layer, 11)
    edge = wavy_line(width, top, if layer == 0 { 1.0 } else { 13.0 }, layer)
    fill_below(pen, edge, height, "hsl({tint} 17% {lightness}%)")
    for i in 0..count_across(width, 40.0) {
      pebble = at(noise(i, layer + 20) * width, top + 12.0 + 36.0 * noise(i, layer + 60))
      color = "hsl({tint} 14% {lightness + 4.0}%)"
      if i == 0 {
        draw_fossil(pen, pebble, color)
      } else {
        ink.disc(pen, pebble, 0.8 + 2.4 * noise(i, layer).powi(3), color)
      }
    }
  }
}

fn draw_fossil(pen: Pen, center: Point, color: Str) {
  spiral = List.filled_by(44, i => {
    turn = F64(i) * 0.36
    center + at(turn.cos(), turn.sin()) * (turn * 0.16).exp()
  })

  ink.line(pen, spiral, color, 2.0)
}

fn wavy_line(width: F64, y: F64, sway: F64, salt: Int) -> List<Point> {
  List.filled_by(count_across(width, 24.0), i => {
    along = F64(i) + 90.0 * noise(salt, 12)
    at(F64(i) * 24.0, y + sway * ((along * 0.17).sin() + 0.35 * (along * 0.53).sin()))
  })
}

fn fill_below(pen: Pen, edge: [Point], bottom: F64, color: Str) {
  right = edge.last() else return
  ink.polygon(pen, edge + [at(right.x, bottom), at(0.0, bottom)], color)
}

// How many things it takes to cover `length` from end to end, if they're `spacing` apart.
fn count_across(length: F64, spacing: F64) -> Int { (length / spacing).to_int_clamped(0, 2000) + 2 }
