// What the page tests share. They all play the same shift, and deal it for themselves to learn the
// answers.
import json
import test_tabs { BrowserTab, TestColor, css, open_blank_tab, wait }
import ./paint/camera { Camera }
import ./paint/tags { Tag }
import ./rules/attempt { Attempt }
import ./rules/levels { Level, ShiftNumber }
import ./rules/round { Round }
import ./rules/saved { Saved }
import ./rules/vector { Vector, polar }
import ./saves { save_at }

pub const gold = TestColor { r: 255, g: 176, b: 32, a: 255 }
pub const blue = TestColor { r: 47, g: 155, b: 255, a: 255 }

// Opens the game in a new tab. Every frame has to be run, so a long test asks for fewer.
pub fn open_game(
  address: Str = "/",
  save: Text? = none,
  frame_rate: Int = 5,
  window: (Int, Int)? = none,
  by_touch: Bool = false,
  with_less_motion: Bool = false,
  is_storage_full: Bool = false,
) -> BrowserTab {
  tab = open_blank_tab()
  tab.set_frame_rate(frame_rate)
  if save is some(text) { store(tab, text) }
  if by_touch { tab.add_touch_screen() }
  if window is some((width, height)) { tab.resize(width, height) }
  if with_less_motion { tab.set_reduced_motion(true) }
  if is_storage_full { tab.set_storage_full(true) }
  tab.visit(address)
  tab
}

pub fn open_shift(shift: ShiftNumber = 1) -> BrowserTab { open_game(address: "/?shift={shift}") }

// `current` has the player's work so far at that level.
pub fn open_level(
  level: Level,
  current: Attempt = Attempt {},
  by_touch: Bool = false,
) -> BrowserTab {
  open_game(save: save_at(level, current: current), by_touch: by_touch)
}

// A second tab, on whatever the first has saved.
pub fn open_beside(address: Str = "/") -> BrowserTab { open_game(address: address, frame_rate: 2) }

// Saves as another tab would, or erases the save. A tab that's asleep doesn't hear of it.
pub fn store(tab: BrowserTab, save: Str?, is_heard: Bool = true) {
  tab.store(:local, "ballroom", save, is_heard: is_heard)
}

pub fn saved_text(tab: BrowserTab) -> Text? { tab.stored(:local, "ballroom") }

pub fn saved_in(tab: BrowserTab) -> Saved {
  text = saved_text(tab) else panic("nothing was saved")
  json.try_decode<Saved>(text) else panic("the save can't be read")
}

pub fn dealt(level: Level) -> Round { level.deal(1) else panic("no fair round was found") }

pub fn press_and_wait(tab: BrowserTab, button: Str) {
  tab.click(button)
  wait(600ms)
}

pub fn pause_at(tab: BrowserTab, seconds: Int) {
  if tab.is_visible("Pause") { tab.click("Pause") }
  tab.type("Time", "{seconds}")
  wait(400ms)
}

pub fn camera_of(tab: BrowserTab) -> Camera {
  box = tab.bounding_box(css("#party"))
  Camera { width: box.width, height: box.height }
}

pub fn pixel_of(tab: BrowserTab, place: Vector) -> Vector { camera_of(tab).to_screen(place) }

pub fn color_of(tab: BrowserTab, place: Vector) -> TestColor {
  pixel = pixel_of(tab, place)
  tab.color_at(css("#party"), pixel.x, pixel.y)
}

pub fn badge_color(tab: BrowserTab, round: Round, guest: Int, seconds: Int) -> TestColor {
  pose = round.tape.frames[10 * seconds][guest]
  color_of(tab, pose.place + polar(pose.facing, 0.25))
}

pub fn click_place(tab: BrowserTab, place: Vector) {
  pixel = pixel_of(tab, place)
  tab.point_at(css("#party"), pixel.x, pixel.y)
  tab.pointer_down()
  tab.pointer_up()
  wait(400ms)
}

pub fn pick(tab: BrowserTab, round: Round, guest: Int) {
  pause_at(tab, 0)
  click_place(tab, round.guests[guest].start)
}

pub fn accuse(tab: BrowserTab, round: Round, guest: Int) {
  pick(tab, round, guest)
  tab.click("Accuse")
}

pub fn an_innocent(round: Round) -> Int { (round.stray() + 1) % round.guests.size }

// Steps round the guests until this one is followed.
pub fn follow(tab: BrowserTab, name: Str) {
  for _ in 0..30 {
    tab.press("n")
    if tab.texts(css("#suspect strong")) == [name] { return }
  }

  panic("{name} isn't there")
}

pub fn tail(tab: BrowserTab, name: Str) {
  follow(tab, name)
  tab.click("Tail")
}

pub fn tails_left(tab: BrowserTab) -> Text { tab.texts(css("#tails-left")).join("") }

pub fn rule_out(tab: BrowserTab, name: Str) {
  follow(tab, name)
  tab.click("Rule out")
}

// The guests that the bar offers to rule back in. Going all the way round ends on whoever was
// followed.
pub fn ruled_out_names(tab: BrowserTab, level: Level) -> List<Text> {
  var names = List<Text>()
  for _ in 0..level.headcount {
    tab.press("n")
    if tab.is_visible("Rule back in") { names += tab.texts(css("#suspect strong")) }
  }

  names.sorted()
}

// Each tag is on the canvas and clear of the others, and a name is clear of everyone who is named.
// No tag of any kind is over a guest at one of the pixels in `never_covered`.
pub fn expect_tags_clear(camera: Camera, wanted: [Tag], never_covered: List<Vector> = []) {
  named = wanted.filter_map(tag => tag.bearer)
  plates = tags.arrange(camera, wanted, text => 7.0 * F64(text.size))
  expect plates.size == wanted.size
  for i, plate in plates {
    expect 0.0 <= plate.left <= camera.width - plate.width
    expect 0.0 <= plate.top <= camera.height - 20.0
    for other in plates[..i] {
      expect (plate.top - other.top).abs() >= 20.0
        or plate.left >= other.left + other.width
        or other.left >= plate.left + plate.width
    }

    guests = if wanted[i].bearer is none { copy never_covered } else { named + never_covered }
    for guest in guests {
      nearest = Vector {
        x: guest.x.clamp(plate.left, plate.left + plate.width),
        y: guest.y.clamp(plate.top, plate.top + 20.0),
      }

      expect nearest.distance_to(guest) >= 0.6 * camera.pixels_per_meter()
    }
  }
}

pub fn stops_of(tab: BrowserTab, name: Str) -> List<Text> {
  tab.texts(css("[aria-label='{name}’s stops'] button"))
}

// The button for one of a guest's stops, counting from 1.
pub fn stop_of(name: Str, number: Int) -> Text {
  css("[aria-label='{name}’s stops'] button:nth-child({number})")
}

// Fills in the hunch form, which has to be open, and sends it.
pub fn fill_hunch(tab: BrowserTab, measure: Str, gold_habit: Str, blue_habit: Str) {
  tab.type(css("#measure"), measure)
  tab.type(css("#habit-gold"), gold_habit)
  tab.type(css("#habit-blue"), blue_habit)
  tab.click("Pencil it in")
  wait(600ms)
}

pub fn take_clean_sheet(tab: BrowserTab) {
  tab.click("Cards")
  tab.click("Clean sheet")
  tab.click("Wipe them")
  wait(600ms)
}

pub fn write_hunch(tab: BrowserTab, measure: Str, gold_habit: Str, blue_habit: Str) {
  tab.click("Pencil in a hunch")
  fill_hunch(tab, measure, gold_habit, blue_habit)
}
