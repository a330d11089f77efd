import test_tabs { BrowserTab, css, wait }
import ../helpers {
  accuse, an_innocent, dealt, follow, open_game, open_level, open_shift, write_hunch,
}
import ../rules/attempt { Attempt }
import ../saves { found, missed, save_of }

with test_tabs

test "a whole shift ends in a report that adds up, and that can be shared" {
  set_time_limit(2m)
  tab = open_shift()
  var rows = List<Text>()
  for i, (tips, is_right, stars) in [
    (0, true, "★★★"), (1, true, "★★☆"), (1, false, "☆☆☆"), (0, true, "★★★"), (2, true, "★☆☆"),
  ] {
    round = dealt(Level.all[i])
    for _ in 0..tips { tab.click("Buy a tip for a star") }
    accused = if is_right { round.stray() } else { an_innocent(round) }
    accuse(tab, round, accused)
    names = "{round.guests[round.stray()].name} {round.guests[accused].name}"
    rows.push("{Level.all[i].title} {names} {tips} {stars} 0")
    tab.click(if i < 4 { "Next round" } else { "Finish the shift" })
  }

  expect tab.texts(css("tbody tr")) == rows
  expect tab.is_visible("Keen Bellhop") and tab.is_visible("9 of 15 stars. Your best is 9.")
  expect tab.texts(css(".outcome")) == ["✓", "✓", "✕", "✓", "✓"] and tab.is_visible("★ 9")

  tab.click("Challenge a friend")
  challenge = tab.copied() else ""
  expect challenge.starts_with("I got 9 of 15 stars") and challenge.ends_with("/?shift=1")

  tab.click("Start a new shift")
  wait(1500ms)
  expect tab.is_visible("Morning coffee") and tab.is_visible("★ 0") and tab.is_visible("0:01")
}

test "a poor shift doesn't lower the best score, and its report fits the screen" {
  tab = open_game(save: save_of([missed; 5], best_stars: 12), frame_rate: 2)
  tab.click("Finish the shift")
  expect tab.is_visible("Potted Palm") and tab.is_visible("0 of 15 stars. Your best is 12.")

  // The rosettes are in the last column, which mustn't be cut off.
  for width in [1280, 360] {
    tab.resize(width, 800)
    (card, table) = (tab.bounding_box(css(".report")), tab.bounding_box(css("table")))
    expect table.x + table.width < card.x + card.width - 16.0
  }
}

test "a right hunch earns a rosette after a wrong accusation, and no star or rank" {
  set_time_limit(2m)
  tab = open_level(:gala)
  write_hunch(tab, "Pace", "Amble", "Bustle")
  write_hunch(tab, "Spacing", "Stand nose to nose", "Keep their distance")
  tab.click("Buy a tip for a star")
  follow(tab, "Basil")
  tab.click("Accuse")
  expect tab.texts(css(".marking")) == ["Right, for a rosette"]
  wait(1s)
  tab.click("Finish the shift")
  expect tab.texts(css("tbody td:last-child")) == ["0", "0", "0", "0", "1"]
  expect tab.is_visible("1 of 7 rosettes for your hunches.")
  expect tab.is_visible("Potted Palm") and tab.is_visible("0 of 15 stars. Your best is 0.")
}

// The report of shift 1, in which the earliest rounds have won these stars.
fn open_report(stars: Int) -> BrowserTab {
  rounds = List.filled_by(5, i => {
    won = (stars - 3 * i).clamp(0, 3)
    if won == 0 { copy missed } else { Attempt { ..found, tips: 3 - won } }
  })

  tab = open_game(save: save_of(rounds), frame_rate: 2)
  tab.click("Finish the shift")
  tab
}

test "the report names your rank, at both ends of each" {
  set_time_limit(2m)
  (stars, title) = each(
    (15, "House Detective"),
    (14, "Head Concierge"),
    (12, "Head Concierge"),
    (11, "Keen Bellhop"),
    (8, "Keen Bellhop"),
    (7, "Coat Check Trainee"),
    (4, "Coat Check Trainee"),
    (3, "Potted Palm"),
  )
  tab = open_report(stars)
  expect tab.texts(css(".report h2")) == [title] and tab.is_visible("★ {stars}")
}

test "a finished shift's own link opens its report, and asks nothing" {
  tab = open_report(11)
  report = tab.texts(css(".report"))
  tab.visit("/?shift=1")
  expect tab.texts(css(".report")) == report and tab.is_visible("Keen Bellhop")
  expect not tab.is_visible(css("dialog"))
}
