import test_tabs { TestColor, css, wait }
import ../helpers { accuse, an_innocent, color_of, dealt, open_shift, pick }
import ../rules/measures
import ../rules/room
import ../rules/vector { polar }

with test_tabs

test "accusing the stray wins the round, and a double click doesn't skip the reveal" {
  tab = open_shift()
  round = dealt(:coffee)
  expect tab.is_disabled("Accuse")
  pick(tab, round, round.stray())
  tab.double_click("Accuse")
  expect tab.texts(css("#verdict strong"))
    == ["Well spotted. It was {round.guests[round.stray()].name}! ★★★"]
}

test "after a wrong guess, it's the stray who is named and whose trail is drawn" {
  tab = open_shift()
  round = dealt(:coffee)
  (innocent, stray) = (round.guests[an_innocent(round)], round.guests[round.stray()])
  accuse(tab, round, an_innocent(round))
  expect tab.texts(css("#verdict strong"))
    == ["{innocent.name} is most offended. It was {stray.name}."]

  // Labels cover the trail at its start and under each stop, so this looks at the stops themselves
  // and at whatever is well clear of them.
  wait(3s)
  var labeled = measures.stops(round.tape, round.stray()).map(stop => stop.place)
  labeled.extend([stray.start, innocent.start])
  var checked = 0
  for frame in 20..=900 by 20 {
    place = round.tape.frames[frame][round.stray()].place
    if 0.0 < room.elbow_room(place, labeled) < 1.7 { continue }
    expect color_of(tab, place) == TestColor { r: 255, g: 92, b: 138, a: 255 }
    checked += 1
  }

  expect checked > 15
}

test "a guest who is ruled out can't be accused, and the next round starts afresh" {
  tab = open_shift()
  round = dealt(:coffee)
  pick(tab, round, 0)
  tab.click("Rule out")
  expect tab.is_disabled("Accuse")
  tab.click(css(".crowd.gold button"))
  accuse(tab, round, 1)
  tab.type("Time", "30")
  tab.click("Next round")

  expect tab.is_visible("Luncheon") and tab.is_visible("Who has the wrong badge?")
  expect tab.texts(css(".clock")) == ["0:00"] and tab.is_visible("Pause")
  expect tab.attribute(css(".crowd.gold button"), "aria-pressed") == "false"
  tab.click("Next guest")
  expect tab.is_enabled("Accuse")
}

test "a tip tells one more habit and costs one star" {
  tab = open_shift()
  accuse(tab, dealt(:coffee), 0)
  tab.click("Next round")
  expect tab.count(css(".crowd.gold .unknown")) == 2
  tab.double_click("Buy a tip for a star")
  expect tab.count(css(".crowd.gold .unknown")) == 1 and tab.texts(css(".stakes .stars")) == ["★★☆"]
  tab.click("Buy a tip for a star")
  expect tab.count(css(".unknown")) == 0 and tab.texts(css(".stakes")) == ["Worth ★☆☆"]

  round = dealt(:luncheon)
  accuse(tab, round, round.stray())
  expect tab.texts(css("#verdict .stars")) == ["★☆☆"]
}

test "the reveal circles the stray's stops, and lights up both the stray and the accused" {
  tab = open_shift()
  round = dealt(:coffee)
  accuse(tab, round, an_innocent(round))
  wait(3s)
  for stop in measures.stops(round.tape, round.stray()) {
    wash = color_of(tab, stop.place + polar(-1.0, 0.04 * F64(stop.frames).sqrt()))
    expect wash.r > wash.g + 40
  }

  for i in [round.stray(), an_innocent(round)] {
    guest = round.guests[i]
    expect color_of(tab, guest.start - polar(guest.facing, 0.54)).g > 240
  }
}
