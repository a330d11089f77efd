import test_tabs { BoundingBox, BrowserTab, css }
import ../helpers { accuse, an_innocent, dealt, open_level, open_shift, pick, stop_of, stops_of }
import ../rules/levels { Level, ShiftNumber }
import ../rules/onlooker

with test_tabs

// The five figures that should be shown for a group of guests.
fn figures(round: Round, is_member: fn(Int) -> Bool) -> List<Text> {
  members = List.filled_by(round.guests.size, i => i).filter(is_member)
  readings = members.map(guest => onlooker.readings(round.tape, guest))
  means = List.filled_by(5, aspect => readings.sum(member => member[aspect]) / F64(members.size))
  [
    "{means[0].to_fixed(2)} m",
    "{means[1].to_fixed(1)} s",
    means[2].to_fixed(1),
    "{(100.0 * means[3]).to_fixed(0)}%",
    "{means[4].to_fixed(1)} m/s",
  ]
}

test "the reveal gives the stray's figures beside those of both crowds" {
  tab = open_shift()
  round = dealt(:coffee)
  accuse(tab, round, an_innocent(round))
  stray = round.guests[round.stray()]
  expect tab.texts(css("h2"))
    == ["{stray.name} belongs with the {Level.coffee.conventions(1).of(stray.badge.other())}"]
  expect tab.is_visible("Despite the {Level.coffee.conventions(1).of(stray.badge)} badge")

  differing =
    Aspect.all.filter(aspect => round.crowds.gold.words(aspect) != round.crowds.blue.words(aspect))
  order = differing + Aspect.all.filter(aspect => not differing.has(aspect))
  strays = figures(round, i => i == round.stray())
  expect tab.texts(css(".stray .figure")) == order.map(aspect => strays[Int(aspect)])
  expect unlisted_differences(round).is_empty()
  expect tab.texts(css(".finding"))
    == order.map(aspect => Text(if differing.has(aspect) { "Giveaway" } else { "Shared habit" }))
  for side in Side.all {
    averages = figures(round, i => i != round.stray() and round.guests[i].badge == side)
    expect tab.texts(css(".{side.name} .figure")) == order.map(aspect => averages[Int(aspect)])
    expect tab.texts(css(".{side.name} .habit"))
      == differing.map(aspect => round.crowds.of(side).words(aspect))
  }
}

test "the reveal names each badge's crowd, and puts the lower figure on the left, as the plot does" {
  tab = open_shift()
  (round, names) = (dealt(:coffee), Level.coffee.conventions(1))
  accuse(tab, round, round.stray())
  expect tab.texts(css(".legend > span:has(.pin:not(.blue))")) == [names.gold]
  expect tab.texts(css(".legend > span:has(.pin.blue)")) == [names.blue]

  notes = onlooker.Notes(round.guests, round.tape, round.stray())
  for i, aspect in Aspect.all {
    gold = tab.bounding_box(css(".{aspect.name} dl > .gold"))
    blue = tab.bounding_box(css(".{aspect.name} dl > .blue"))
    expect (gold.x < blue.x) == (notes.average(:gold, i) < notes.average(:blue, i))
  }
}

// Opens the reveal of the first Morning coffee that suits a test, whichever shift has it.
fn open_reveal_where(suits: fn(Round) -> Bool) -> (BrowserTab, Round) {
  for shift in 1..=500 {
    round = Level.coffee.deal(shift) else panic("no fair round was found")
    if not suits(round) { continue }
    tab = open_shift(shift: shift)
    accuse(tab, round, round.stray())
    return (tab, round)
  }

  panic("no shift suits this test")
}

// The aspects in which the cards are alike, but the plain model finds the crowds noticeably apart.
fn unlisted_differences(round: Round) -> List<Aspect> {
  notes = onlooker.Notes(round.guests, round.tape, round.stray())
  Aspect.all.filter(aspect => {
    gap = (notes.average(:gold, Int(aspect)) - notes.average(:blue, Int(aspect))).abs()
    round.crowds.gold.words(aspect) == round.crowds.blue.words(aspect)
      and gap > onlooker.noticeable_gaps[Int(aspect)]
  })
}

test "a plain difference that isn't on the cards isn't called a shared habit" {
  set_time_limit(2m)
  (tab, round) = open_reveal_where(round => not unlisted_differences(round).is_empty())
  aspect = unlisted_differences(round)[0]
  expect tab.texts(css(".{aspect.name} .finding")) == ["Not on the cards"]
  expect tab.texts(css(".finding")).count(words => words == "Giveaway") == 4
}

// A figure such as "1.25 m" as 125, since those of one aspect all have as many decimals.
fn digits(figure: Str) -> Int {
  figure.bytes.filter(byte => byte.is_digit()).utf8()?.to_int() else panic("it has no digits")
}

test "the figures for company at afternoon tea put the stray with the other crowd" {
  (tab, round) = (open_level(:tea), dealt(:tea))
  accuse(tab, round, round.stray())
  badge = round.guests[round.stray()].badge
  shown = ["stray", badge.other().name, badge.name].map(
    who => digits(tab.texts(css(".company .{who} .figure"))[0])
  )
  expect tab.texts(css(".company .finding")) == ["Giveaway"]
  expect (shown[0] - shown[1]).abs() < (shown[0] - shown[2]).abs()
}

test "in any giveaway, the stray's figure reads nearer to the other crowd's" (shift: ShiftNumber) {
  set_time_limit(3m)
  for level in [Level.coffee, Level.tea] {
    round = level.deal(shift) else panic("no fair round was found")
    (found, stray) = (round.findings(), round.findings().stray)
    for aspect in differences_between(round.crowds) {
      shown = [stray.profile, found.average(stray.badge.other()), found.average(stray.badge)].map(
        profile => digits(reading_text(aspect, profile.of(aspect)))
      )
      expect (shown[0] - shown[1]).abs() < (shown[0] - shown[2]).abs()
    }
  }
}

fn mark_position(tab: BrowserTab, aspect: Aspect, guest: Int) -> F64? {
  transform = try tab.attribute(css(".{aspect.name} .mark-{guest}"), "transform")
  (try transform.strip_prefix("translate(")).cut(' ').0.to_float()
}

test "each plot has the guests in the order of their readings, and rings the one who was accused" {
  tab = open_shift()
  round = dealt(:coffee)
  accuse(tab, round, an_innocent(round))
  for aspect in Aspect.all {
    in_order = List.filled_by(14, i => i).sorted_by(i => round.profiles()[i].of(aspect))
    marks = in_order.filter_map(guest => mark_position(tab, aspect, guest))
    expect 0.0 < marks[0] < marks[13] < 360.0
    for i in 1..14 { expect marks[i - 1] <= marks[i] }
  }

  for i, guest in round.guests {
    if i == round.stray() { continue }
    expect tab.count(css(".mark-{i} [fill='var(--{guest.badge.name})']")) == 5
  }

  expect tab.count(css("svg .chosen")) == 5
  expect tab.count(css(".mark-{an_innocent(round)} .chosen")) == 5
}

fn is_within(inner: BoundingBox, outer: BoundingBox) -> Bool {
  outer.x - 0.1 <= inner.x
    and inner.x + inner.width <= outer.x + outer.width + 0.1
    and outer.y <= inner.y
    and inner.y + inner.height <= outer.y + outer.height
}

fn expect_figure_at_mark(tab: BrowserTab, round: Round, aspect: Aspect) {
  section = tab.bounding_box(css(".comparison.{aspect.name}"))
  mark = tab.bounding_box(css(".{aspect.name} .mark-{round.stray()}"))
  shown = tab.bounding_box(css(".{aspect.name} .stray .figure"))

  // It's centered on the mark, or else as nearly as it can be without leaving the section.
  centered = mark.x + mark.width / 2.0 - shown.width / 2.0
  expect shown.x.is_near(centered.clamp(section.x, section.x + section.width - shown.width), 1.0)
  expect shown.y - 4.0 < mark.y + mark.height and mark.y < shown.y + shown.height + 4.0

  expect is_within(shown, section) and not tab.overflows_horizontally(css("html"))
  expect not tab.overflows_horizontally(css(".{aspect.name} .stray .figure"))
  others = tab.bounding_boxes(css(".{aspect.name} :is(.gold dd, .blue dd, h3, .finding, g)"))
  expect others.size > 4 and not others.any(other => other.overlaps(shown))
}

test "the stray's figure is at its mark when theirs is the lowest reading, or the highest" {
  set_time_limit(2m)
  sign = each(1, -1)
  (tab, round) = open_reveal_where(round => {
    scores = round.profiles().map(profile => sign * Int(profile.spacing))
    scores.min() == scores[round.stray()]
  })

  for (width, height) in [(1366, 768), (320, 640)] {
    tab.resize(width, height)
    expect_figure_at_mark(tab, round, :spacing)
  }
}

test "at any level and in any window, each of the stray's figures is at its mark" {
  set_time_limit(3m)
  level = each(Level.all)
  (tab, round) = (open_level(level), dealt(level))
  accuse(tab, round, an_innocent(round))
  for (width, height) in [(320, 640), (600, 900), (844, 390), (1366, 768), (1920, 1080)] {
    tab.resize(width, height)
    for aspect in Aspect.all { expect_figure_at_mark(tab, round, aspect) }
  }
}

fn rows(tab: BrowserTab) -> List<Text> { tab.texts(css(".beside tbody tr")) }

test "a wrong pick starts out beside the stray, and any guest can take their place" {
  set_time_limit(2m)
  (tab, round) = (open_shift(), dealt(:coffee))
  accuse(tab, round, 0)
  mabel = "Mabel 0.94 m 17.0 s 3.8 65% 2.1 m/s"
  expect rows(tab) == [mabel, "Felix 0.94 m 16.7 s 3.2 74% 2.1 m/s"]
  expect stops_of(tab, "Felix").map(stop => Text(stop.cut(' ').0)) == ["20.3", "20.5", "9.4"]
  expect tab.texts(css(".route h3")) == ["Route 0% at the buffet, 100% at the walls"]

  // They're chosen in the room, from the list, by the next guest's key and in the room again.
  for (guest, name) in [(3, "Lupe"), (9, "Rosa"), (10, "Theo"), (12, "Walt")] {
    match name {
      "Rosa" => tab.type(css("#chosen"), name)
      "Theo" => tab.press_in("Next round", "n")
      else => pick(tab, round, guest)
    }

    expect rows(tab) == [mabel, "{name} {figures(round, i => i == guest).join(" ")}"]
    expect stops_of(tab, name).size == onlooker.stops_seen(round.tape, guest).size
    expect tab.count(css(".mark-{guest} .chosen")) == 5 and tab.value(css("#chosen")) == name
  }

  tab.click(stop_of("Mabel", 2))
  expect tab.value("Time") == "25.5" and tab.value(css("#chosen")) == "Walt"
  expect tab.texts(css("#verdict strong")) == ["Felix is most offended. It was Mabel."]
  expect tab.is_visible("★ 0")

  tab.reload()
  expect tab.value(css("#chosen")) == "Felix"
  tab.click("Next round")
  expect tab.count(css(".strip")) == 0 and tab.texts(css("#tails-left")) == ["3 left"]
}

test "after a right pick nobody is chosen, and the stray isn't put beside themselves" {
  (tab, round) = (open_shift(), dealt(:coffee))
  accuse(tab, round, round.stray())
  expect rows(tab).is_empty()
  tab.type(css("#chosen"), "Mabel")
  expect rows(tab).size == 1 and stops_of(tab, "Mabel").size == 4
}

test "after a miss the giveaways come first and are in view, and the stops come last" {
  set_time_limit(2m)
  tab = open_level(:gala)
  tab.resize(1366, 768)
  helpers.follow(tab, "Dot")
  tab.click("Accuse")
  expect not tab.is_visible("Clean sheet")
  expect tab.texts(css(".comparison h3")).map(title => Text(title.cut(' ').0))
    == ["Pauses", "Pace", "Spacing", "Company", "Route"]
  boxes = tab.bounding_boxes(css(".comparison, .strip"))
  for i in 1..boxes.size { expect boxes[i - 1].y < boxes[i].y }
  for box in tab.bounding_boxes(css(".comparison"))[..2] {
    expect is_within(box, BoundingBox { x: 0.0, y: 0.0, width: 1366.0, height: 768.0 })
  }

  expect tab.bounding_box(css(".comparison.route")).y < tab.bounding_boxes(css(".strip"))[0].y
  expect rows(tab) == ["Dev 1.24 m 19.0 s 2.0 57% 2.1 m/s", "Dot 0.88 m 5.7 s 2.0 35% 1.2 m/s"]
  expect stops_of(tab, "Dev").size == 5 and stops_of(tab, "Dot").size == 8

  // The stops are far down now, and choosing one still leaves the room in view.
  for (width, height) in [(1366, 768), (390, 800), (844, 390)] {
    tab.resize(width, height)
    tab.click(stop_of("Dot", 8))
    room = tab.bounding_box(css("#party"))
    expect -0.5 <= room.y <= F64(height) - room.height + 0.5
  }
}
