import test_tabs { css, wait }
import ../helpers { badge_color, dealt, open_shift, pause_at }
import ../rules/habits { Aspect }
import ../rules/levels { Level }

with test_tabs

test "the first round tells every habit that sets the crowds apart, on the right cards" {
  tab = open_shift()
  crowds = dealt(:coffee).crowds
  differing = Aspect.all.filter(aspect => crowds.gold.words(aspect) != crowds.blue.words(aspect))
  expect tab.texts(css(".crowd.gold li")) == differing.map(aspect => crowds.gold.words(aspect))
  expect tab.texts(css(".crowd.blue li")) == differing.map(aspect => crowds.blue.words(aspect))
  expect tab.texts(css(".crowd.blue h3")) == [Level.coffee.conventions(1).blue]
  expect tab.texts(css(".stakes")) == ["Worth ★★★"]
}

test "highlighting goes by the badge, so it doesn't give the stray away" {
  tab = open_shift()
  round = dealt(:coffee)
  pause_at(tab, 0)
  for side in Side.all {
    tab.click(css(".crowd.{side.name} button"))
    wait(400ms)
    for i, guest in round.guests {
      expect (badge_color(tab, round, i, 0).a == 255) == (guest.badge == side)
    }
  }

  tab.click(css(".crowd.blue button"))
  wait(400ms)
  for i in 0..14 { expect badge_color(tab, round, i, 0).a == 255 }
}
