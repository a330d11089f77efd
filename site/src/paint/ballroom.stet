// The empty ballroom, painted in meters.
import browser
import math { pi, tau }
import ../rules/room { buffet_radius, half_depth, half_width }
import ../rules/vector { Vector, polar }
import ./camera { wall_thickness }
import ./shapes { Pen, brass, disc, line, outline, oval, placed, ring, slab }

const border_width = 1.3

pub fn paint(pen: Pen) {
  slab(pen, 4.0 * half_width, 4.0 * half_depth, "#3a2230")
  paint_floor(pen)
  paint_sunburst(pen)
  paint_buffet(pen)
  for sign in [-1.0, 1.0] {
    for x in [-7.5, -2.5, 2.5, 7.5] {
      placed(pen, Vector { x, y: sign * half_depth }, sign * pi / 2.0, () => paint_window(pen))
    }

    placed(pen, Vector { x: sign * half_width }, (sign - 1.0) * pi / 2.0, () => paint_doors(pen))
    for x in [0.4 - half_width, half_width - 0.4] {
      placed(pen, Vector { x, y: sign * (half_depth - 0.4) }, x * sign, () => paint_palm(pen))
    }
  }
}

fn paint_floor(pen: Pen) {
  (width, depth) = (2.0 * (half_width - border_width), 2.0 * (half_depth - border_width))
  slab(pen, 2.0 * half_width, 2.0 * half_depth, "#cdb9a8")
  slab(pen, width + 0.36, depth + 0.36, brass)
  slab(pen, width + 0.28, depth + 0.28, "#cdb9a8")
  slab(pen, width + 0.1, depth + 0.1, "#96786f")
  slab(pen, width, depth, "#ece3d5")

  pen.save()
  pen.begin_path()
  pen.rect(-width / 2.0, -depth / 2.0, width, depth)
  pen.clip()
  pen.rotate(pi / 4.0)
  pen.fill_style = "#e2d7c6"
  for row in -12..12 {
    for column in -12..12 {
      if (row + column) % 2 == 0 { pen.fill_rect(column, row, 1, 1) }
    }
  }

  pen.restore()

  chandelier = pen.create_radial_gradient(0, 0, 4, 0, 0, 13.5)
  chandelier.add_color_stop(0, "rgb(70 30 40 / 0)")
  chandelier.add_color_stop(1, "rgb(70 30 40 / 0.24)")
  pen.fill_style = chandelier
  pen.fill_rect(-half_width, -half_depth, 2.0 * half_width, 2.0 * half_depth)
}

fn paint_sunburst(pen: Pen) {
  disc(pen, 0.0, 0.0, 3.0, "#ece3d5")
  pen.begin_path()
  for i in 0..48 {
    tip = polar(tau * F64(i) / 48.0, if i % 2 == 0 { 2.95 } else { 1.7 })
    pen.line_to(tip.x, tip.y)
  }

  pen.fill_style = "#d9c7b2"
  pen.fill()
  ring(pen, Vector {}, 3.0, 0.05, "#b09a8c")
  ring(pen, Vector {}, 3.14, 0.035, brass)
}

const foods: List<Text> = ["#d2604f", "#86a653", "#e8cd8a", "#6c3d63", "#eea592"]

fn paint_buffet(pen: Pen) {
  disc(pen, 0.06, 0.1, buffet_radius + 0.05, "rgb(50 20 30 / 0.25)")
  for i in 0..36 {
    pleat = polar(tau * F64(i) / 36.0, buffet_radius - 0.13)
    disc(pen, pleat.x, pleat.y, 0.14, "#8a2f45")
  }

  disc(pen, 0.0, 0.0, buffet_radius - 0.12, "#fffaf2")
  for i in 0..10 {
    angle = tau * F64(i) / 10.0
    placed(pen, polar(angle, 1.02), angle, () => paint_platter(pen, foods[i % foods.size]))
  }

  // The cake has three tiers and a cherry.
  for radius in [0.56, 0.39, 0.22] {
    disc(pen, 0.02, 0.04, radius, "rgb(120 60 70 / 0.25)")
    disc(pen, 0.0, 0.0, radius, "#fbe6e4")
    outline(pen, 0.045, "#e5a3ae")
  }

  disc(pen, 0.0, 0.0, 0.07, "#b5213c")
}

fn paint_platter(pen: Pen, food: Str) {
  disc(pen, 0.0, 0.0, 0.26, "#e4e4e6")
  outline(pen, 0.025, "#aaa9b0")
  disc(pen, 0.0, 0.0, 0.06, food)
  for i in 0..6 {
    morsel = polar(tau * F64(i) / 6.0, 0.145)
    disc(pen, morsel.x, morsel.y, 0.06, food)
  }
}

// For a window or a pair of doors, x points out through the wall.
fn paint_window(pen: Pen) {
  placed(pen, Vector { x: wall_thickness / 2.0 }, 0.0, () => {
    slab(pen, 0.22, 2.4, brass)
    slab(pen, 0.14, 2.3, "#c3d0d4")
    slab(pen, 0.22, 0.05, brass)
  })

  for y in [-1.5, -1.33, -1.16, 1.5, 1.33, 1.16] {
    oval(pen, 0.04, y, 0.19, 0.11, "#8a2f45")
    outline(pen, 0.025, "#541a2b")
  }
}

fn paint_doors(pen: Pen) {
  placed(pen, Vector { x: wall_thickness / 2.0 - 0.05 }, 0.0, () => {
    slab(pen, 0.4, 3.0, brass)
    slab(pen, 0.3, 2.7, "#6b4129")
    slab(pen, 0.3, 0.05, "#3a2230")
  })

  for y in [-0.16, 0.16] { disc(pen, -0.02, y, 0.06, brass) }
}

fn paint_palm(pen: Pen) {
  disc(pen, 0.0, 0.0, 0.36, brass)
  for (length, offset, color) in [(0.42, 0.0, "#2f5638"), (0.3, 0.45, "#4c8050")] {
    for i in 0..7 {
      angle = offset + tau * F64(i) / 7.0
      placed(pen, Vector {}, angle, () => {
        oval(pen, length, 0.0, length, 0.11, color)
        line(pen, [Vector {}, Vector { x: 1.7 * length }], 0.015, "#8fb583")
      })
    }
  }
}
