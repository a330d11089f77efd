import test_tabs { css, wait }
import ../helpers { badge_color, dealt, open_level, open_shift, pause_at }
import ../rules/habits { Aspect }
import ../rules/levels { Level }

with test_tabs

test "the first round tells every habit that sets the crowds apart, on the right cards" {
  tab = open_shift()
  crowds = dealt(:coffee).crowds
  differing = Aspect.all.filter(aspect => crowds.gold.words(aspect) != crowds.blue.words(aspect))
  expect tab.texts(css(".crowd.gold li")) == differing.map(aspect => crowds.gold.words(aspect))
  expect tab.texts(css(".crowd.blue li")) == differing.map(aspect => crowds.blue.words(aspect))
  expect tab.texts(css(".crowd.blue h3")) == [Level.coffee.conventions(1).blue]
  expect tab.texts(css(".stakes")) == ["Worth ★★★"]
}

test "each tip that's bought adds a crowd's own habit to that crowd's card" {
  set_time_limit(2m)
  (level, free, tips) =
    each((Level.luncheon, 2, 2), (Level.tea, 1, 2), (Level.cocktails, 1, 1), (Level.gala, 0, 2))
  tab = open_level(level)
  (crowds, names) = (dealt(level).crowds, level.conventions(1))
  differing = Aspect.all.filter(aspect => crowds.gold.words(aspect) != crowds.blue.words(aspect))
  expect differing.size == free + tips
  for bought in 0..=tips {
    if bought > 0 { tab.click("Buy a tip for a star") }
    for (side, name, habits) in [
      ("gold", names.gold, crowds.gold),
      ("blue", names.blue, crowds.blue),
    ] {
      told = differing[..free + bought].map(aspect => habits.words(aspect))
      untold = List.filled(tips - bought, Text("A habit for you to spot"))
      expect tab.texts(css(".crowd.{side} li")) == told + untold
      expect tab.texts(css(".crowd.{side} h3")) == [name]
      expect tab.attribute(css(".crowd.{side} .pin"), "aria-label") == "{side} badge"
    }

    expect tab.attribute(css(".stakes .stars"), "aria-label")
      == ["3 stars", "2 stars", "1 star"][bought]
  }

  expect not tab.is_visible("Buy a tip for a star")
  expect tab.count(css(".crowd.blue .pin.blue")) == 1
    and tab.count(css(".crowd.gold .pin.blue")) == 0
}

test "highlighting goes by the badge, so it doesn't give the stray away" {
  tab = open_shift()
  round = dealt(:coffee)
  pause_at(tab, 0)
  for side in Side.all {
    tab.click(css(".crowd.{side.name} button"))
    wait(400ms)
    for i, guest in round.guests {
      expect (badge_color(tab, round, i, 0).a == 255) == (guest.badge == side)
    }
  }

  tab.click(css(".crowd.blue button"))
  wait(400ms)
  for i in 0..14 { expect badge_color(tab, round, i, 0).a == 255 }
}

test "the briefing and the guide warn of look-alikes, in the same words in every round" {
  set_time_limit(2m)
  warning = "Beware of look-alikes. Only the guest with the wrong badge fits the other crowd in "
    + "every habit, told or not. Others may fit it in some."
  level = each(Level.all)
  tab = open_level(level)
  expect tab.texts(css(".sidebar .look-alikes")) == [warning]
  if level != :coffee {
    tab.click("Buy a tip for a star")
    expect tab.texts(css(".sidebar .look-alikes")) == [warning]
  }

  tab.click("How to play")
  expect tab.texts(css("dialog .look-alikes")) == [warning]
}

test "the guide explains tails, hunches and the clean sheet" {
  tab = open_shift()
  tab.click("How to play")
  expect tab.has_text(css("#about-tails"), "three tails")
  expect tab.has_text(css("#about-hunches"), "earns a rosette")
  expect tab.has_text(css("#about-clean-sheet"), "Tails aren’t returned")
  expect tab.has_text(css("dl.shortcuts"), "Tail")
}
