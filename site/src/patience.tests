import test_tabs { css, wait }
import ./helpers { open_level }

// Gives up at once on the shift that the tests play.
type Impatient {}

Impatient is Patience {
  fn most_tries(self, shift: ShiftNumber) -> Int {
    if shift == 1 { 0 } else { round.usual_tries }
  }
}

test "with no fair round the party is canceled, and a new shift can be played"
    with test_tabs, Patience = Impatient {} {
  set_time_limit(2m)
  tab = open_level(:luncheon)
  for key in ["n", "x", "p", "l", "k"] { tab.press(key) }
  expect tab.is_visible("This party is canceled")
  expect tab.count(css("canvas")) == 0 and not tab.is_visible("Accuse")

  tab.click("Start a new shift")
  wait(1500ms)
  expect not tab.is_visible("This party is canceled")
  expect tab.is_visible("Morning coffee") and tab.texts(css(".clock")) == ["0:01"]
  expect tab.is_visible("Who has the wrong badge?")
  tab.click("Next guest")
  expect tab.is_enabled("Accuse")
}
