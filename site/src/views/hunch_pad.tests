import test_tabs { BrowserTab, css, wait }
import ../helpers { fill_hunch, follow, open_level, open_shift, write_hunch }
import ../rules/attempt { Attempt }

with test_tabs

fn written(tab: BrowserTab) -> List<Text> { tab.texts(css(".hunch p")) }

fn options(tab: BrowserTab, id: Str) -> List<Text> {
  List.filled_by(
    tab.count(css("#{id} option")),
    i => tab.attribute(css("#{id} option:nth-child({i + 1})"), "value") else "",
  )
}

test "a round that tells every habit has no hunches to write" {
  expect not open_shift().is_visible("Pencil in a hunch")
}

test "at luncheon two hunches can be written on what's untold, and a tip erases the one it tells" {
  set_time_limit(2m)
  tab = open_level(:luncheon)
  cards = tab.texts(css(".crowd"))
  expect tab.is_visible("Room for 2 hunches")
  tab.click("Pencil in a hunch")
  expect options(tab, "measure") == ["company", "route", "pace"]
  fill_hunch(tab, "Company", "Talk in pairs", "Gather in big circles")
  tab.click("Pencil in a hunch")
  expect options(tab, "measure") == ["route", "pace"]
  fill_hunch(tab, "Pace", "Bustle", "Amble")
  for _ in 0..2 {
    expect written(tab) == ["Talk in pairs? Gather in big circles?", "Bustle? Amble?"]
    expect not tab.is_visible("Pencil in a hunch") and tab.texts(css(".crowd")) == cards
    tab.reload()
  }

  tab.click("Buy a tip for a star")
  expect tab.is_visible("Talk in pairs") and written(tab) == ["Bustle? Amble?"]
}

test "at the gala every measure is offered, and a tip that leaves too many hunches takes the last" {
  set_time_limit(2m)
  tab = open_level(:gala)
  tab.click("Pencil in a hunch")
  expect options(tab, "measure") == ["spacing", "pauses", "company", "route", "pace"]
  tab.type(css("#measure"), "Pauses")
  expect options(tab, "habit-gold") == ["", "Say hello and move on", "Settle in for long chats"]
  fill_hunch(tab, "Pace", "Amble", "Bustle")
  write_hunch(tab, "Spacing", "Stand nose to nose", "Keep their distance")
  tab.click("Buy a tip for a star")
  expect tab.is_visible("Settle in for long chats") and written(tab) == ["Amble? Bustle?"]
}

test "a hunch can be changed, moved to another measure or erased" {
  set_time_limit(2m)
  tab = open_level(:luncheon)
  write_hunch(tab, "Company", "Talk in pairs", "Gather in big circles")
  write_hunch(tab, "Pace", "Bustle", "Amble")
  tab.click("Change your hunch on company")
  expect tab.value(css("#habit-gold")) == "Talk in pairs"
  tab.type(css("#habit-gold"), "Gather in big circles")
  expect tab.is_disabled("Pencil it in") and tab.is_visible("Give each crowd a different habit.")
  fill_hunch(tab, "Company", "Form rings of three", "Gather in big circles")
  expect written(tab) == ["Bustle? Amble?", "Form rings of three? Gather in big circles?"]

  tab.click("Change your hunch on pace")
  fill_hunch(tab, "Route", "Circle the buffet", "Prowl along the walls")
  tab.click("Erase your hunch on company")
  expect written(tab) == ["Circle the buffet? Prowl along the walls?"]
  expect tab.is_visible("Room for 1 hunch")
}

test "a tip closes a half-written hunch on the measure that it tells" {
  tab = open_level(:luncheon)
  tab.click("Pencil in a hunch")
  tab.click("Buy a tip for a star")
  expect tab.count(css("form")) == 0
  tab.click("Pencil in a hunch")
  expect options(tab, "measure") == ["route", "pace"]
}

test "typing T to pick \"Talk in pairs\" doesn't spend a tail" {
  tab = open_level(:luncheon)
  tab.press("n")
  tab.click("Pencil in a hunch")
  tab.press_in(css("#habit-gold"), "t")
  expect tab.texts(css("#tails-left")) == ["3 left"]
}

// The page's words once this hunch is written, with the hunch itself left out.
fn page_around(gold: Str, blue: Str) -> Text {
  tab = open_level(:luncheon)
  write_hunch(tab, "Pace", gold, blue)
  shown = tab.texts(css(".masthead, .action-bar, .papers")).join(" ")
  tab.close()
  shown.replace("{gold}? {blue}?", "")
}

test "a right hunch reads just as a wrong one does, until the accusation" {
  set_time_limit(2m)
  expect page_around("Amble", "Bustle") == page_around("Bustle", "Amble")
}

test "the reveal marks a hunch right only if both of its habits match the cards" {
  set_time_limit(2m)
  (gold, buys_tip, marks, score) = each<(Str, Bool, List<Text>, Str)>(
    ("Talk in pairs", false, ["Right, for a rosette", "Wrong"], "★ 3"),
    ("Form rings of three", false, ["Wrong", "Wrong"], "★ 3"),
    ("Talk in pairs", true, ["Wrong"], "★ 2"),
  )
  tab = open_level(:luncheon)
  write_hunch(tab, "Company", gold, "Gather in big circles")
  write_hunch(tab, "Pace", "Bustle", "Amble")
  if buys_tip { tab.click("Buy a tip for a star") }
  follow(tab, "Gus")
  tab.click("Accuse")
  for _ in 0..2 {
    expect tab.texts(css(".marking")) == marks and tab.is_visible(score)
    expect written(tab).last() == "Bustle? Amble?" and tab.count(css(".hunch button")) == 0
    tab.reload()
  }

  tab.click("Next round")
  expect written(tab).is_empty() and tab.is_visible("Room for 2 hunches")
}

test "a clean sheet keeps the tip, and its hunch earns a rosette only if it's written again" {
  set_time_limit(2m)
  rosettes = each(0, 1)
  tab = open_shift()
  follow(tab, "Mabel")
  for button in ["Accuse", "Next round", "Buy a tip for a star"] {
    tab.click(button)
    wait(1s)
  }

  write_hunch(tab, "Pace", "Amble", "Bustle")
  helpers.take_clean_sheet(tab)
  expect written(tab).is_empty() and tab.is_visible("Room for 1 hunch")
  expect tab.is_visible("Talk in pairs") and tab.is_visible("Worth ★★☆")
  if rosettes == 1 { write_hunch(tab, "Pace", "Amble", "Bustle") }
  follow(tab, "Gus")
  tab.click("Accuse")
  expect tab.is_visible("★ 5") and tab.count(css(".marking.right")) == rosettes
  expect helpers.saved_in(tab).shift.rosettes() == rosettes
}

test "a clean sheet drops a half-written hunch, which keeping the notes doesn't" {
  tab = open_level(:luncheon, current: Attempt { ruled_out: ["Ada"] })
  for button in ["Pencil in a hunch", "Clean sheet", "Keep them"] { tab.click(button) }
  expect tab.count(css("#hunch-form")) == 1
  helpers.take_clean_sheet(tab)
  expect tab.count(css("#hunch-form")) == 0
}

test "a canceled change leaves a hunch as it was, and the notebook drops a half-written one" {
  set_time_limit(2m)
  tab = open_level(:luncheon)
  write_hunch(tab, "Pace", "Amble", "Bustle")
  tab.click("Change your hunch on pace")
  tab.type(css("#habit-gold"), "Bustle")
  tab.type(css("#habit-blue"), "Amble")
  tab.click("Cancel")
  expect written(tab) == ["Amble? Bustle?"]

  wait(600ms)
  tab.click("Pencil in a hunch")
  tab.type(css("#habit-gold"), "Talk in pairs")
  for paper in ["Notebook", "Cards"] { tab.click(paper) }
  expect tab.count(css("#hunch-form")) == 0 and written(tab) == ["Amble? Bustle?"]
  expect tab.is_visible("Room for 1 hunch")
}
