import test_tabs { css, wait }
import ./helpers { dealt, open_shift }

with test_tabs

test "the keys move the tape, and stop at its start" {
  tab = open_shift()
  for key in ["k", "j", "l", "l", "l", "j"] { tab.press(key) }
  wait(2s)
  expect tab.texts(css(".clock")) == ["0:10"]
  tab.press_in("Time", "l")
  expect tab.texts(css(".clock")) == ["0:15"]
}

test "a round can be won by the keyboard alone" {
  tab = open_shift()
  for _ in 0..dealt(:coffee).stray() + 2 { tab.press("n") }
  tab.press("p")
  tab.press("x")
  expect tab.is_disabled("Accuse")
  tab.press("x")
  tab.press_in("Accuse", "enter")

  // A second Enter mustn't skip the reveal.
  tab.press("enter")
  expect tab.has_text(css("#verdict"), "Well spotted")
  tab.press("tab")
  tab.press("enter")
  expect tab.is_visible("Luncheon")
}

test "the keys do nothing behind the guide" {
  tab = open_shift()
  tab.click("How to play")
  expect tab.is_visible("Rule out, or back in")
  tab.press("n")
  tab.press("escape")
  expect not tab.is_visible("Rule out, or back in") and tab.is_visible("Who has the wrong badge?")
}
