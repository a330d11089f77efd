// What a link opens, and when it asks first.
import test_tabs { BrowserTab, css, wait }
import ./helpers {
  accuse, dealt, follow, open_beside, open_game, open_shift, press_and_wait, saved_in, saved_text,
  store, tail, tails_left,
}
import ./rules/levels { Level }
import ./saves { found, played, save_of }

with test_tabs

const report_warning = "You’ll only miss its report"
const shift_warning = "You’ll lose the shift that you’re in the middle of"

// What becomes of a question's "Start it", once another tab has saved this.
type Outcome = starts | asks_of_shift | asks_of_report

// Opens a link to shift 2 at the fifth reveal of a perfect shift 1, and leaves its question open.
fn ask_at_fifth_reveal() -> BrowserTab {
  tab = open_game(address: "/?shift=2", save: save_of([found; 5]), frame_rate: 2)
  expect tab.has_text(css("dialog"), report_warning)
  tab
}

test "a linked shift is still the one that's played after a reload" {
  tab = open_shift()
  expect tab.address() == "/"
  tab.reload()
  expect tab.texts(css(".crowd h3")) == ["Mimes", "Retired Spies"]
}

test "a broken link opens your own shift without a word, and the last number is a good link" {
  set_time_limit(2m)
  tab = open_shift()
  follow(tab, "Mabel")
  for button in ["Accuse", "Next round"] { press_and_wait(tab, button) }
  for link in ["/?shift=5.", "/?shift=0", "/?shift=1000000"] {
    tab.visit(link)
    expect tab.is_visible("Luncheon") and tab.is_visible("★ 3")
    expect tab.texts(css("dialog, .toasts, [role=alert]")).join("") == ""
  }

  tab.visit("/?shift=999999")
  expect tab.is_visible("Start shift 999999?")
}

test "a link asks before it replaces a shift that's under way" {
  set_time_limit(2m)
  tab = open_shift()
  accuse(tab, dealt(:coffee), 0)
  tab.click("Next round")
  tab.visit("/?shift=1")
  expect tab.is_visible("Luncheon")
  tab.visit("/?shift=2")
  tab.click("Keep mine")
  expect tab.is_visible("Luncheon")
  tab.visit("/?shift=2")
  tab.click("Start it")
  expect tab.is_visible("Morning coffee")
}

test "a shift counts toward the best score from its fifth accusation, and not before" {
  set_time_limit(3m)
  (accusations, best) = each((5, 12), (4, 0))
  tab = open_shift()
  for i, name in ["Mabel", "Gus", "Olga", "Edie", "Basil"][..accusations] {
    party = dealt(Level.all[i])
    accused = party.guests.find_where(guest => guest.name == name) else panic("{name} isn't there")
    accuse(tab, party, accused)
    if i < 4 { tab.click("Next round") }
  }

  expect tab.is_visible("★ 12") and saved_in(tab).best_stars == best
  tab.visit("/?shift=2")
  expect tab.has_text(css("dialog"), "stars have been counted") == (accusations == 5)
  expect tab.has_text(css("dialog"), "You’ll lose the shift") == (accusations == 4)
  tab.click("Start it")
  expect tab.is_visible("Morning coffee") and saved_in(tab).best_stars == best
}

test "a link asks again if the shift that it asked about has made way for a new one" {
  set_time_limit(3m)
  tab = ask_at_fifth_reveal()
  other = open_beside()
  for button in ["Finish the shift", "Start a new shift"] { press_and_wait(other, button) }
  for _ in 0..3 {
    other.press("n")
    for button in ["Accuse", "Next round"] { press_and_wait(other, button) }
  }

  before = saved_in(tab)
  tab.double_click("Start it")
  wait(600ms)
  expect saved_in(tab) == before and tab.has_text(css("dialog"), shift_warning)
  if each(true, false) {
    tab.click("Keep mine")
    expect saved_in(tab) == before and before.shift.earlier.size == 3
    expect tab.is_visible("Cocktail hour")
  } else {
    tab.click("Start it")
    expect saved_in(tab).shift.number == 2 and tab.is_visible("Morning coffee")
  }

  expect saved_in(tab).best_stars == 15 and tab.address() == "/"
}

test "a link asks again if the shift that it asked about is being replayed" {
  set_time_limit(3m)
  tab = ask_at_fifth_reveal()
  other = open_beside()
  other.click("Finish the shift")
  for link in ["/?shift=3", "/?shift=1"] { other.visit(link) }
  follow(other, "Mabel")
  for button in ["Accuse", "Next round"] { press_and_wait(other, button) }
  press_and_wait(tab, "Start it")
  expect tab.has_text(css("dialog"), shift_warning)
  tab.click("Keep mine")
  tab.reload()
  expect tab.is_visible("Luncheon") and tab.is_visible("★ 3")
}

test "a link replaces only the shift that it asked about, or one with nothing to lose" {
  set_time_limit(4m)
  (moves, newer, outcome) = each<(Int, Text, Outcome)>(
    (5, played(1, 8), :starts),
    (5, played(1, 14), :starts),
    (5, played(1, 5, serial: 2), :asks_of_shift),
    (5, played(1, 8, serial: 2), :asks_of_shift),
    (5, played(3, 14, serial: 1), :asks_of_report),
    (14, played(1, 14, serial: 2), :asks_of_report),
    (14, played(3, 0, serial: 1), :starts),
    (14, played(3, 15, serial: 1), :starts),

    // A tab that still has the page from before serials leaves them out.
    (5, played(3, 5), :asks_of_shift),
    (14, played(1, 13), :asks_of_shift),
  )
  tab = open_game(address: "/?shift=2", save: played(1, moves), frame_rate: 1)
  store(tab, newer, is_heard: each(true, false))
  press_and_wait(tab, "Start it")
  if outcome != :starts {
    warning = if outcome == :asks_of_shift { shift_warning } else { report_warning }
    expect saved_text(tab) == newer and tab.has_text(css("dialog"), warning)
    press_and_wait(tab, "Start it")
  }

  expect saved_in(tab).shift.number == 2 and not tab.is_visible("Start it")
}

test "a shift that's begun after the save was erased isn't taken for the one that a link asked about" {
  set_time_limit(2m)
  other = open_shift()
  for key in ["n", "x"] { other.press(key) }
  tab = open_beside(address: "/?shift=2")
  wait(1s)
  store(tab, none)

  // Left open, the other tab starts its first shift over.
  if each(true, false) { other.visit("/?shift=1") }
  for key in ["n", "x"] { other.press(key) }
  press_and_wait(tab, "Start it")
  expect saved_in(tab).shift.number == 1 and tab.has_text(css("dialog"), shift_warning)
}

test "a link that was left asking joins its shift, if another tab has started that" {
  set_time_limit(2m)
  tab = ask_at_fifth_reveal()
  other = open_beside()
  other.visit("/?shift=2")
  other.click("Start it")
  tail(other, "Ada")
  press_and_wait(tab, "Start it")
  tab.click("Notebook")
  expect tab.texts(css("tbody td:first-child")) == ["Ada"] and tails_left(tab) == "2 left"
  expect saved_in(tab).shift.number == 2
}
