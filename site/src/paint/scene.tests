import math { pi, tau }
import test_tabs { BrowserTab, TestColor, css, wait }
import ../helpers { camera_of, dealt, expect_tags_clear, open_level, pause_at }
import ../rules/attempt { Attempt }
import ../rules/guests { Guest }
import ../rules/levels { Level }
import ../rules/vector { Vector, polar }

with test_tabs

const hat_color = "#6b5d64"

fn color_from(hex: Str) -> TestColor {
  rgb = hex[1..].parse_digits(16) else panic("{hex} isn't a color")
  TestColor { r: rgb >> 16, g: (rgb >> 8) & 255, b: rgb & 255, a: 255 }
}

// A tab with pixels fine enough to pick out a hand.
type Magnifier { tab: BrowserTab, camera: Camera }

fn Magnifier.new(level: Level) -> Magnifier {
  tab = open_level(level)
  tab.resize(1280, 900, pixel_ratio: 4.0)
  Magnifier { tab, camera: camera_of(tab) }
}

// The color that's this many meters ahead of a guest, and to their right.
fn Magnifier.color(self, pose: Pose, ahead: F64, right: F64) -> TestColor {
  pixel =
    @camera.to_screen(pose.place + polar(pose.facing, ahead) + polar(pose.facing + pi / 2.0, right))
  @tab.color_at(css("#party"), pixel.x, pixel.y)
}

test "the stray, like every guest, opens in the looks that they were dealt, and unmarked" {
  set_time_limit(3m)
  level = each(Level.all)
  glass = Magnifier(level)
  pause_at(glass.tab, 0)
  for guest in dealt(level).guests {
    (pose, looks) = (Pose { place: guest.start, facing: guest.facing }, guest.looks)
    crown = match looks.hairdo {
      :hat => color_from(hat_color)
      :bald => color_from(looks.skin.color)
      else => color_from(looks.hair.color)
    }

    expect glass.color(pose, 0.0, 0.0) == crown
    expect glass.color(pose, 0.0, -0.3) == color_from(looks.coat.color)
    expect glass.color(pose, 0.163, 0.335) == color_from(looks.skin.color)
    expect (glass.color(pose, -0.27, 0.0) == crown) == (looks.hairdo is :long | :bun)
    expect glass.color(pose, -0.54, 0.0).a == 0
  }
}

test "everyone keeps their own coat on while they walk and talk" {
  set_time_limit(3m)
  level = each(Level.coffee, Level.luncheon)
  (glass, round) = (Magnifier(level), dealt(level))
  var stray_was_standing = Set<Bool>()
  for seconds in 10..=90 by 10 {
    pause_at(glass.tab, seconds)
    poses = round.tape.frames[10 * seconds]
    for i, pose in poses {
      // Someone who is brushing past may cover the shoulder.
      if poses.count(other => other.place.distance_to(pose.place) < 0.8) > 1 { continue }
      expect glass.color(pose, 0.0, 0.3) == color_from(round.guests[i].looks.coat.color)
      if i == round.stray() {
        stray_was_standing.add(round.tape.is_standing(i, 10 * seconds))
      }
    }
  }

  expect stray_was_standing.has(true) and stray_was_standing.has(false)
}

// At 0:00, the color of a pixel that's inside a guest's name tag, and clear of its lettering.
fn tag_color(tab: BrowserTab, guest: Guest) -> TestColor {
  middle = name_tag(camera_of(tab), guest.start, guest.name, ink).middle
  tab.color_at(css("#party"), middle.x, middle.y - 8.0)
}

fn has_tag(tab: BrowserTab, guest: Guest) -> Bool { tag_color(tab, guest) == color_from(ink) }

test "tailed guests keep their name tags while nobody is followed, and others have none" {
  (tab, round) =
    (open_level(:coffee, current: Attempt { tails: ["Mabel", "Felix"] }), dealt(:coffee))
  pause_at(tab, 0)
  for guest in round.guests {
    expect has_tag(tab, guest) == (guest.name == "Mabel" or guest.name == "Felix")
  }
}

test "in the tightest huddle, no name tag covers another or a guest who is named" {
  set_time_limit(2m)
  round = Level.gala.deal(each(1, 2, 3)) else panic("no fair round was found")
  (width, height) = each((240.0, 368.0), (276.0, 180.0), (848.0, 553.0))
  camera = Camera { width, height }
  for frame in 0..=900 by 15 {
    poses = round.tape.frames[frame]
    for pose in poses {
      near = List.filled_by(30, i => i).sorted_by(i => poses[i].place.distance_to(pose.place))
      shot = Shot {
        seconds: 0.0,
        suspect: near[3],
        hovered: near[4],
        tailed: near[..3],
        ruled_out: Set(),
        highlighted: none,
      }

      wanted = name_tags(camera, round, poses, shot)
      expect wanted.map(tag => tag.bearer)
        == near[..5].map(i => some(camera.to_screen(poses[i].place)))
      expect_tags_clear(camera, wanted)
    }
  }
}

test "a clean sheet takes a tailed guest's name tag away, and a reload doesn't bring it back" {
  set_time_limit(2m)
  (tab, felix) =
    (open_level(:coffee, current: Attempt { tails: ["Felix"] }), dealt(:coffee).guests[0])
  for step in 0..3 {
    if step == 1 { helpers.take_clean_sheet(tab) }
    if step == 2 { tab.reload() }
    pause_at(tab, 0)
    expect has_tag(tab, felix) == (step == 0)
  }
}

test "a guest has a name tag while the mouse rests on them, and isn't followed" {
  (tab, walt) = (open_level(:coffee), dealt(:coffee).guests[12])
  pause_at(tab, 0)
  pixel = camera_of(tab).to_screen(walt.start)
  tab.point_at(css("#party"), pixel.x, pixel.y)
  wait(400ms)
  expect walt.name == "Walt" and tab.is_visible("Who has the wrong badge?")
  expect has_tag(tab, walt)

  tab.hover(css("h1"))
  wait(400ms)
  expect tag_color(tab, walt).a == 0
}
