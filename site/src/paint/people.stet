// A guest as seen from above, painted in meters, with x pointing the way that they face.
import browser
import math { pi, tau }
import ../rules/guests { Guest, Looks }
import ../rules/sides { Side }
import ../rules/tape { Pose }
import ../rules/vector { Vector, polar }
import ./shapes { Pen, disc, ink, outline, oval, placed }

// style.css has these colors too.
table badge_color(side: Side) -> Str {
  :gold => "#ffb020"
  :blue => "#2f9bff"
}

// The meters that a left step and a right step cover together.
const stride_length = 1.3

pub fn paint_shadow(pen: Pen, pose: Pose) {
  disc(pen, pose.place.x + 0.05, pose.place.y + 0.08, 0.37, "rgb(50 20 30 / 0.16)")
}

// `gesture` runs from 0, with the hands at rest, to 1, with one held out to make a point.
pub fn paint_guest(pen: Pen, guest: Guest, pose: Pose, is_walking: Bool, gesture: F64) {
  swing = if is_walking { (tau * pose.walked / stride_length).sin() } else { 0.0 }
  placed(pen, pose.place, pose.facing, () => {
    for side in [-1.0, 1.0] {
      oval(pen, 0.08 - 0.22 * swing * side, 0.12 * side, 0.14, 0.07, ink)
      paint_arm(
        pen,
        guest.looks,
        side,
        0.2 * swing * side + (if side > 0.0 { 0.24 * gesture } else { 0.0 }),
      )
    }

    oval(pen, 0.0, 0.0, 0.22, 0.38, guest.looks.coat.color)
    outline(pen, 0.025, ink)

    // The lanyard goes all round the neck, so that the badge's color shows from any side.
    oval(pen, 0.01, 0.0, 0.25, 0.225, badge_color(guest.badge))
    paint_head(pen, guest.looks)
  })

  paint_badge(pen, guest.badge, pose.place + polar(pose.facing, 0.25))
}

fn paint_arm(pen: Pen, looks: Looks, side: F64, reach: F64) {
  disc(pen, 0.12 + 1.2 * reach, 0.32 * side, 0.07, looks.skin.color)
  outline(pen, 0.02, ink)
  oval(pen, 0.6 * reach, 0.32 * side, 0.13 + 0.4 * reach.abs(), 0.095, looks.coat.color)
  outline(pen, 0.025, ink)
}

fn paint_head(pen: Pen, looks: Looks) {
  hair = looks.hair.color
  disc(pen, 0.0, 0.0, 0.16, looks.skin.color)
  outline(pen, 0.02, ink)
  match looks.hairdo {
    :cropped => oval(pen, -0.035, 0.0, 0.135, 0.155, hair)
    :long => oval(pen, -0.1, 0.0, 0.2, 0.165, hair)
    :bald => oval(pen, -0.115, 0.0, 0.055, 0.115, hair)
    :bun => {
      oval(pen, -0.03, 0.0, 0.14, 0.16, hair)
      disc(pen, -0.21, 0.0, 0.085, hair)
    }
    :curly => {
      for i in 0..7 {
        curl = polar(tau * F64(i) / 7.0, 0.09)
        disc(pen, curl.x - 0.04, curl.y, 0.09, hair)
      }
    }
    :hat => {
      disc(pen, -0.02, 0.0, 0.185, "#4a3f45")
      disc(pen, -0.02, 0.0, 0.11, "#6b5d64")
      outline(pen, 0.025, ink)
    }
  }
}

// The badges differ in shape as well as color. Gold is round, and blue is a diamond.
fn paint_badge(pen: Pen, side: Side, place: Vector) {
  placed(pen, place, pi / 4.0, () => {
    pen.begin_path()
    if side == :gold { pen.arc(0, 0, 0.15, 0, tau) } else { pen.rect(-0.13, -0.13, 0.26, 0.26) }
    pen.fill_style = badge_color(side)
    pen.fill()
    outline(pen, 0.025, ink)
  })
}
