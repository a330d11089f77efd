import test_tabs { css, wait }
import ./helpers { dealt, open_shift, pause_at }

with test_tabs

test "the keys move the tape, and stop at its start" {
  tab = open_shift()
  for key in ["k", "j", "l", "l", "l", "j"] { tab.press(key) }
  wait(2s)
  expect tab.texts(css(".clock")) == ["0:10"]
  tab.press_in("Time", "l")
  expect tab.texts(css(".clock")) == ["0:15"]
}

test "a round can be won by the keyboard alone" {
  tab = open_shift()
  for _ in 0..dealt(:coffee).stray() + 2 { tab.press("n") }
  tab.press("p")
  tab.press("x")
  expect tab.is_disabled("Accuse")
  tab.press("x")
  tab.press_in("Accuse", "enter")

  // A second Enter mustn't skip the reveal.
  tab.press("enter")
  expect tab.has_text(css("#verdict"), "Well spotted")
  tab.press("tab")
  tab.press("enter")
  expect tab.is_visible("Luncheon")
}

test "the keys do nothing behind the guide" {
  tab = open_shift()
  tab.click("How to play")
  expect tab.is_visible("Rule out, or back in")
  tab.press("n")
  tab.press("escape")
  expect not tab.is_visible("Rule out, or back in") and tab.is_visible("Who has the wrong badge?")
}

test "holding X rules a guest out once, and pressing it again rules them back in" {
  tab = open_shift()
  tab.press("n")
  tab.key_down("x")
  expect tab.is_visible("Rule back in")
  for _ in 0..3 {
    tab.key_repeat("x")
    expect tab.is_visible("Rule back in")
  }

  tab.key_up("x")
  tab.press("x")
  expect tab.is_visible("Rule out")
}

test "holding T doesn't tail the next guest who is followed" {
  tab = open_shift()
  tab.press("n")
  tab.key_down("t")
  tab.click("Next guest")
  tab.key_repeat("t")
  tab.key_up("t")
  expect tab.texts(css("#tails-left")) == ["2 left"]
  tab.press("t")
  expect tab.texts(css("#tails-left")) == ["1 left"]
}

test "holding K pauses the tape, and leaves it paused" {
  tab = open_shift()
  tab.key_down("k")
  for _ in 0..3 {
    tab.key_repeat("k")
    expect tab.is_visible("Play")
  }

  tab.key_up("k")
  wait(2s)
  expect tab.texts(css(".clock")) == ["0:00"]
}

test "holding N through three repeats moves on by four guests" {
  tab = open_shift()
  tab.press("n")
  tab.key_down("n")
  for _ in 0..3 { tab.key_repeat("n") }
  tab.key_up("n")
  expect tab.texts(css("#suspect strong")) == [dealt(:coffee).guests[4].name]
}

// This goes by what each key does, so it covers one that's added later too.
test "a held key repeats, unless a second press would undo the first" {
  set_time_limit(2m)
  key = each(commands).keys
  tab = open_shift()
  tab.press("n")
  pause_at(tab, 40)
  before = tab.screen()
  var after_presses = List<Text>()
  for _ in 0..4 {
    tab.press(key)
    after_presses.push(tab.screen())
  }

  is_switch = after_presses[1] == before
  expect after_presses[0] != before

  tab.reload()
  tab.press("n")
  pause_at(tab, 40)
  tab.key_down(key)
  for repeats in 1..=3 {
    tab.key_repeat(key)
    expect tab.screen() == after_presses[if is_switch { 0 } else { repeats }]
  }
}
