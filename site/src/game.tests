import random
import test_tabs { BrowserTab, css, role }
import ./helpers {
  an_innocent, dealt, open_beside, open_game, open_level, open_shift, saved_in, saved_text, store,
}
import ./rules/shift { Attempt }
import ./saves { found, judged, missed, played, save_at, save_of }

with test_tabs

test "a linked shift is still the one that's played after a reload" {
  tab = open_shift()
  expect tab.address() == "/"
  tab.reload()
  expect tab.texts(css(".crowd h3")) == ["Mimes", "Retired Spies"]
}

test "neither a reload nor a second tab gives a second guess" {
  set_time_limit(2m)
  tab = open_shift()
  other = open_beside()
  first = dealt(:coffee)
  helpers.accuse(tab, first, an_innocent(first))
  expect other.has_text(css("#verdict"), "most offended")
  tab.reload()
  expect tab.has_text(css("#verdict"), "most offended")
}

test "a link asks before it replaces a shift that's under way" {
  set_time_limit(2m)
  tab = open_shift()
  helpers.accuse(tab, dealt(:coffee), 0)
  tab.click("Next round")
  tab.visit("/?shift=1")
  expect tab.is_visible("Luncheon")
  tab.visit("/?shift=2")
  tab.click("Keep mine")
  expect tab.is_visible("Luncheon")
  tab.visit("/?shift=2")
  tab.click("Start it")
  expect tab.is_visible("Morning coffee")
}

test "a damaged save gives a fresh shift, even by a broken link" {
  six_rounds = save_of([missed; 6])
  tab = open_game(address: each("/?shift=0", "/?shift=soup"), save: six_rounds)
  expect tab.is_visible("Morning coffee")
}

test "an accusation in a tab that's out of date isn't counted against a later round" {
  tab = open_shift()
  store(tab, save_at(:luncheon), is_heard: false)
  helpers.accuse(tab, dealt(:coffee), 0)
  tab.reload()
  expect tab.is_visible("Luncheon") and tab.is_visible("Accuse")
}

test "a tip that's bought in a tab that's out of date doesn't cost a later round a star" {
  set_time_limit(2m)
  tab = open_level(:luncheon)
  store(tab, save_at(:tea), is_heard: false)
  tab.click("Buy a tip for a star")
  expect tab.is_visible("Afternoon tea")
  tab.reload()
  expect tab.is_visible("Afternoon tea") and tab.texts(css(".stakes .stars")) == ["★★★"]
}

test "moving on in a tab that's out of date doesn't skip a later round's reveal" {
  set_time_limit(2m)
  tab = open_shift()
  helpers.accuse(tab, dealt(:coffee), 0)
  store(tab, save_at(:luncheon, current: missed), is_heard: false)
  tab.click("Next round")
  tab.reload()
  expect tab.texts(css("#verdict strong")) == ["Ada is most offended. It was Zev."]
}

test "an old report's button doesn't wipe a shift that another tab has begun since" {
  tab = open_game(save: played(2, 15))
  store(tab, save_at(:tea), is_heard: false)
  tab.click("Start a new shift")
  expect tab.is_visible("Afternoon tea")
}

test "no move from a tab that has missed another's changes the save" {
  set_time_limit(3m)
  (moves, button) = each(
    (3, "Buy a tip for a star"),
    (3, "Accuse"),
    (5, "Next round"),
    (14, "Finish the shift"),
    (15, "Start a new shift"),
  )
  newer = each(played(1, (moves + 1) % 16), played(1, (moves + 3) % 16), played(2, moves))
  tab = open_game(save: played(1, moves), frame_rate: 2)
  tab.press("n")
  store(tab, newer, is_heard: false)
  tab.click(button)
  expect saved_text(tab) == newer
}

// All that the page shows of the player's work, including what it offers to do with each guest.
fn work_shown(tab: BrowserTab, headcount: Int) -> List<Text> {
  var shown = tab.texts(css(".masthead, .sidebar"))
  for _ in 0..headcount {
    tab.press("n")
    shown += tab.texts(css(".action-bar"))
  }

  shown.sorted()
}

test "whatever a player has done outlasts a reload, and a link asks before it's lost" {
  set_time_limit(3m)
  (party, buttons) = each(
    (Level.coffee, "Next guest, Rule out, Next guest, Rule out, Rule back in"),
    (Level.coffee, "Next guest, Accuse"),
    (Level.luncheon, "Previous guest, Rule out, Buy a tip for a star, Next guest, Rule out"),
  )
  tab = open_level(party)
  for button in buttons.split_text(", ") { tab.click(button) }
  work = work_shown(tab, party.headcount)
  tab.reload()
  expect work_shown(tab, party.headcount) == work
  tab.visit("/?shift=2")
  tab.click("Keep mine")
  expect work_shown(tab, party.headcount) == work
}

test "two open tabs can take turns, and neither's moves are lost" {
  set_time_limit(2m)
  tab = open_level(:luncheon)
  other = open_beside()
  for key in ["n", "x"] { tab.press(key) }
  for key in ["p", "x"] { other.press(key) }
  tab.click("Buy a tip for a star")
  tab.press("p")
  other.press("n")
  expect tab.is_visible("Rule back in") and other.is_visible("Rule back in")
  expect other.texts(css(".stakes .stars")) == ["★★☆"]
}

test "a tab that can't save isn't taken to be out of date" {
  tab = open_shift()
  tab.set_storage_full(true)
  for button in ["Next guest", "Rule out", "Next guest", "Accuse", "Next round"] {
    tab.click(button)
  }

  expect tab.is_visible("Luncheon")
}

// Felix is ruled out and saved. Jun is ruled out while storage is full, and then it's freed.
fn open_with_unsaved_move() -> BrowserTab {
  tab = open_shift()
  helpers.rule_out(tab, "Felix")
  tab.set_storage_full(true)
  helpers.rule_out(tab, "Jun")
  tab.set_storage_full(false)
  tab.click("Dismiss")
  tab
}

test "a tab whose save failed catches up with another's move, and then saves as usual" {
  set_time_limit(2m)
  tab = open_with_unsaved_move()
  other = open_beside()
  helpers.rule_out(other, "Rosa")
  other.close()
  helpers.follow(tab, "Mabel")
  tab.click("Accuse")
  test_tabs.wait(1s)
  tab.click("Next round")
  tab.reload()
  expect tab.is_visible("Luncheon") and tab.is_visible("★ 3")
  expect saved_in(tab).shift.earlier[0].ruled_out == ["Felix", "Rosa"]
}

test "a tab whose save failed gets no second guess after another's accusation" {
  set_time_limit(2m)
  tab = open_with_unsaved_move()
  helpers.follow(tab, "Mabel")
  if each(true, false) {
    other = open_beside()
    helpers.follow(other, "Rosa")
    other.click("Accuse")
    expect not tab.is_visible("Accuse")
  } else {
    store(tab, save_of([judged("Rosa", "Mabel")]), is_heard: false)
    tab.click("Accuse")
  }

  for _ in 0..2 {
    expect tab.texts(css("#verdict strong")) == ["Rosa is most offended. It was Mabel."]
    expect tab.is_visible("★ 0")
    tab.reload()
  }
}

test "if no other tab has moved, the next move saves all those that couldn't be saved" {
  set_time_limit(2m)
  tab = open_shift()
  helpers.rule_out(tab, "Felix")
  tab.set_storage_full(true)
  for name in ["Jun", "Lupe"] { helpers.rule_out(tab, name) }
  tab.set_storage_full(false)
  if each(false, true) { open_beside().close() }
  helpers.rule_out(tab, "Milo")
  tab.reload()
  expect helpers.ruled_out_names(tab, :coffee) == ["Felix", "Jun", "Lupe", "Milo"]
}

// What can happen to a tab. Another may move, or only open the game, which writes the same save in
// its own words. This one hears of that unless it's asleep.
type Happening = move | fill_or_free | other_moves | other_opens

test "however storage fills and another tab plays, each move is saved or gives way to the other's" {
  set_time_limit(3m)
  var rng = random.new(each(1, 2, 3))
  tab = open_game(save: save_at(:coffee), frame_rate: 1)
  guests = dealt(:coffee).guests

  // The model has the guests who are ruled out in the save, and in the tab.
  var kept = List<Text>(), shown = List<Text>(), is_full = false, is_behind = false
  var followed = -1
  for step in 1..=70 {
    happening = Happening.all[rng.below(Happening.all.size)]
    match happening {
      :move => {
        followed = (followed + 1) % guests.size
        name = copy guests[followed].name
        for key in ["n", "x"] { tab.press(key) }
        if is_behind {
          shown = copy kept
          is_behind = false
        } else {
          shown = if shown.has(name) {
            shown.filter(other => other != name)
          } else {
            shown + [name]
          }

          if not is_full { kept = copy shown }
        }

        expect tab.is_visible("Rule back in") == shown.has(name)
      }
      :fill_or_free => {
        is_full = not is_full
        tab.set_storage_full(is_full)
      }
      :other_moves | :other_opens => {
        if happening == :other_moves {
          kept.push("Guest {step}")
          is_behind = true
        }

        is_heard = rng.below(2) == 0
        save = save_of([Attempt { ruled_out: kept }])
        tab.set_storage_full(false)
        store(tab, save + " ".repeat(step), is_heard: is_heard)
        tab.set_storage_full(is_full)
        if is_heard and is_behind {
          shown = copy kept
          is_behind = false
        }
      }
    }

    expect saved_in(tab).shift.current.ruled_out == kept
  }
}

test "every kind of move is saved by a tab that has caught up after a failed save" {
  set_time_limit(3m)
  (moves, buttons) = each(
    (3, "Buy a tip for a star"),
    (3, "Next guest, Tail"),
    (3, "Next guest, Accuse"),
    (5, "Next round"),
    (14, "Finish the shift"),
    (15, "Start a new shift"),
  )
  tab = open_shift()
  tab.set_storage_full(true)
  for key in ["n", "x"] { tab.press(key) }
  tab.set_storage_full(false)
  store(tab, played(1, moves))
  test_tabs.wait(1s)
  for button in buttons.split_text(", ") { tab.click(button) }
  expect saved_text(tab) != played(1, moves)
  work = css(".masthead, #tails-left, #verdict strong, #total")
  shown = tab.texts(work)
  tab.reload()
  expect tab.texts(work) == shown
}

test "moves from before a first save give way to another tab's, but not to its opening the game" {
  set_time_limit(2m)
  tab = open_game(address: "/?shift=1", frame_rate: 2, is_storage_full: true)
  helpers.rule_out(tab, "Felix")
  tab.set_storage_full(false)
  other = open_beside()
  if each(true, false) {
    for key in ["n", "x"] { other.press(key) }
    expect tab.texts(css(".sidebar")) == other.texts(css(".sidebar"))
    expect saved_in(tab).shift.number != 1
  } else {
    helpers.rule_out(tab, "Jun")
    tab.reload()
    expect helpers.ruled_out_names(tab, :coffee) == ["Felix", "Jun"]
  }
}

test "a shift counts toward the best score from its fifth accusation, and not before" {
  set_time_limit(3m)
  (accusations, best) = each((5, 12), (4, 0))
  tab = open_shift()
  for i, name in ["Mabel", "Gus", "Olga", "Edie", "Basil"][..accusations] {
    party = dealt(Level.all[i])
    accused = party.guests.find_where(guest => guest.name == name) else panic("{name} isn't there")
    helpers.accuse(tab, party, accused)
    if i < 4 { tab.click("Next round") }
  }

  expect tab.is_visible("★ 12") and saved_in(tab).best_stars == best
  tab.visit("/?shift=2")
  expect tab.has_text(css("dialog"), "stars have been counted") == (accusations == 5)
  expect tab.has_text(css("dialog"), "You’ll lose the shift") == (accusations == 4)
  tab.click("Start it")
  expect tab.is_visible("Morning coffee") and saved_in(tab).best_stars == best
}

// This is as the program wrote it when a shift counted only once it had been finished.
const uncounted_save = `{"shift":{"number":1,"earlier":[`
  + `{"tips":0,"verdict":{"accused":"Mabel","stray":"Mabel"},"ruled_out":[]},`
  + `{"tips":0,"verdict":{"accused":"Gus","stray":"Gus"},"ruled_out":[]},`
  + `{"tips":0,"verdict":{"accused":"Olga","stray":"Olga"},"ruled_out":[]},`
  + `{"tips":0,"verdict":{"accused":"Edie","stray":"Edie"},"ruled_out":[]}],`
  + `"current":{"tips":0,"verdict":{"accused":"Basil","stray":"Dev"},"ruled_out":[]},`
  + `"is_over":false},"best_stars":0}`

test "an older save from the fifth reveal counts, whether it's finished or left by a link" {
  set_time_limit(2m)
  address = each("/?shift=2", "/")
  tab = open_game(address: address, save: uncounted_save, frame_rate: 2)
  if address != "/" {
    tab.click("Start it")
    expect tab.is_visible("Morning coffee")
  } else {
    expect tab.texts(css("#verdict strong")) == ["Basil is most offended. It was Dev."]
    tab.click("Finish the shift")
    expect tab.is_visible("12 of 15 stars. Your best is 12.")
  }

  expect saved_in(tab).best_stars == 12
}

const report_warning = "You’ll only miss its report"
const shift_warning = "You’ll lose the shift that you’re in the middle of"

// Opens a link to shift 2 at the fifth reveal of a perfect shift 1, and leaves its question open.
fn ask_at_fifth_reveal() -> BrowserTab {
  tab = open_game(address: "/?shift=2", save: save_of([found; 5]), frame_rate: 2)
  expect tab.has_text(css("dialog"), report_warning)
  tab
}

fn press_and_wait(tab: BrowserTab, button: Str) {
  tab.click(button)
  test_tabs.wait(600ms)
}

test "a link asks again if the shift that it asked about has made way for a new one" {
  set_time_limit(3m)
  tab = ask_at_fifth_reveal()
  other = open_beside()
  for button in ["Finish the shift", "Start a new shift"] { press_and_wait(other, button) }
  for _ in 0..3 {
    other.press("n")
    for button in ["Accuse", "Next round"] { press_and_wait(other, button) }
  }

  before = saved_in(tab)
  tab.double_click("Start it")
  test_tabs.wait(600ms)
  expect saved_in(tab) == before and tab.has_text(css("dialog"), shift_warning)
  if each(true, false) {
    tab.click("Keep mine")
    expect saved_in(tab) == before and before.shift.earlier.size == 3
    expect tab.is_visible("Cocktail hour")
  } else {
    tab.click("Start it")
    expect saved_in(tab).shift.number == 2 and tab.is_visible("Morning coffee")
  }

  expect saved_in(tab).best_stars == 15 and tab.address() == "/"
}

test "a link asks again if the shift that it asked about is being replayed" {
  set_time_limit(3m)
  tab = ask_at_fifth_reveal()
  other = open_beside()
  other.click("Finish the shift")
  for link in ["/?shift=3", "/?shift=1"] { other.visit(link) }
  helpers.follow(other, "Mabel")
  for button in ["Accuse", "Next round"] { press_and_wait(other, button) }
  press_and_wait(tab, "Start it")
  expect tab.has_text(css("dialog"), shift_warning)
  tab.click("Keep mine")
  tab.reload()
  expect tab.is_visible("Luncheon") and tab.is_visible("★ 3")
}

// What becomes of a question's "Start it", once another tab has saved this.
type Outcome = starts | asks_of_shift | asks_of_report

test "a link replaces only the shift that it asked about, or one with nothing to lose" {
  set_time_limit(4m)
  (moves, newer, outcome) = each<(Int, Text, Outcome)>(
    (5, played(1, 8), :starts),
    (5, played(1, 14), :starts),
    (5, played(1, 5, serial: 2), :asks_of_shift),
    (5, played(1, 8, serial: 2), :asks_of_shift),
    (5, played(3, 14, serial: 1), :asks_of_report),
    (14, played(1, 14, serial: 2), :asks_of_report),
    (14, played(3, 0, serial: 1), :starts),
    (14, played(3, 15, serial: 1), :starts),

    // A tab that still has the page from before serials leaves them out.
    (5, played(3, 5), :asks_of_shift),
    (14, played(1, 13), :asks_of_shift),
  )
  tab = open_game(address: "/?shift=2", save: played(1, moves), frame_rate: 1)
  store(tab, newer, is_heard: each(true, false))
  press_and_wait(tab, "Start it")
  if outcome != :starts {
    warning = if outcome == :asks_of_shift { shift_warning } else { report_warning }
    expect saved_text(tab) == newer and tab.has_text(css("dialog"), warning)
    press_and_wait(tab, "Start it")
  }

  expect saved_in(tab).shift.number == 2 and not tab.is_visible("Start it")
}

test "a shift that's begun after the save was erased isn't taken for the one that a link asked about" {
  set_time_limit(2m)
  other = open_shift()
  for key in ["n", "x"] { other.press(key) }
  tab = open_beside(address: "/?shift=2")
  test_tabs.wait(1s)
  store(tab, none)

  // Left open, the other tab starts its first shift over.
  if each(true, false) { other.visit("/?shift=1") }
  for key in ["n", "x"] { other.press(key) }
  press_and_wait(tab, "Start it")
  expect saved_in(tab).shift.number == 1 and tab.has_text(css("dialog"), shift_warning)
}

test "a link that was left asking joins its shift, if another tab has started that" {
  set_time_limit(2m)
  tab = ask_at_fifth_reveal()
  other = open_beside()
  other.visit("/?shift=2")
  other.click("Start it")
  helpers.tail(other, "Ada")
  press_and_wait(tab, "Start it")
  tab.click("Notebook")
  expect tab.texts(css("tbody td:first-child")) == ["Ada"] and tails_left(tab) == "2 left"
  expect saved_in(tab).shift.number == 2
}

// This is as the program wrote it before it had tails or hunches.
const save_at_luncheon = `{"shift":{"number":1,"earlier":[`
  + `{"tips":0,"verdict":{"accused":"Mabel","stray":"Mabel"},"ruled_out":[]}],`
  + `"current":{"tips":1,"ruled_out":["Ada"]},"is_over":false},"best_stars":7}`

test "an older save opens with its tips, verdicts, ruled-out guests and best score" {
  tab = open_game(save: save_at_luncheon, frame_rate: 2)
  tab.press("n")
  expect tab.is_visible("Luncheon") and tab.is_visible("★ 3")
  expect tab.texts(css(".stakes .stars")) == ["★★☆"]
  expect tab.texts(css("#suspect strong")) == ["Ada"]
  tab.click("Rule back in")
  expect saved_in(tab).best_stars == 7
}

fn tails_left(tab: BrowserTab) -> Text { tab.texts(css("#tails-left")).join("") }

test "a round has three tails, which cost nothing and are never returned" {
  set_time_limit(2m)
  tab = open_shift()
  expect tails_left(tab) == "3 left" and tab.is_disabled("Tail")
  for name in ["Felix", "Mabel", "Felix"] { helpers.tail(tab, name) }
  expect tails_left(tab) == "1 left"

  helpers.follow(tab, "Lupe")
  for key in ["x", "t"] { tab.press(key) }
  helpers.follow(tab, "Felix")
  tab.press("x")
  for _ in 0..2 {
    helpers.follow(tab, "Rosa")
    tab.press("t")
    expect tails_left(tab) == "0 left" and tab.is_disabled("Tail")
    expect saved_in(tab).shift.current.tails == ["Felix", "Mabel", "Lupe"]
    tab.reload()
  }

  helpers.follow(tab, "Mabel")
  tab.click("Accuse")
  expect tab.is_visible("★ 3")
  tab.click("Next round")
  expect tab.is_visible("Luncheon") and tails_left(tab) == "3 left"
}

test "a link to the shift under way keeps its tails, and one to another starts with none" {
  set_time_limit(2m)
  tab = open_level(:coffee, current: Attempt { tails: ["Felix"] })
  tab.visit("/?shift=1")
  expect tails_left(tab) == "2 left"
  tab.visit("/?shift=2")
  tab.click("Start it")
  expect tails_left(tab) == "3 left"
}

test "following a link in a second tab doesn't return the tails that the first has used" {
  set_time_limit(2m)
  tab = open_level(:luncheon)
  tab.visit("/?shift=2")
  other = open_beside(address: "/?shift=2")
  tab.click("Start it")
  for key in ["n", "t"] { tab.press(key) }
  other.click("Start it")
  expect tails_left(tab) == "2 left" and tails_left(other) == "2 left"
}

test "a tail that can't be saved isn't given, since a reload would return it" {
  tab = open_level(:coffee, current: Attempt { tails: ["Mabel"] })
  tab.set_storage_full(true)
  helpers.tail(tab, "Felix")
  expect tails_left(tab) == "2 left"
  expect tab.has_text(css(".toasts"), "Felix can’t be tailed")
  tab.set_storage_full(false)
  tab.click("Tail")
  expect tails_left(tab) == "1 left" and saved_in(tab).shift.current.tails == ["Mabel", "Felix"]
}

test "a tab whose last save failed doesn't write over the tails that another has used since" {
  tab = open_level(:coffee, current: Attempt { tails: ["Mabel"] })
  tab.set_storage_full(true)
  helpers.tail(tab, "Felix")
  tab.set_storage_full(false)
  newer = save_of([Attempt { tails: ["Mabel", "Lupe", "Rosa"] }])
  store(tab, newer, is_heard: false)
  tab.click("Tail")
  expect saved_in(tab).shift.current.tails == ["Mabel", "Lupe", "Rosa"]
  expect tab.texts(css("tbody td:first-child")) == ["Mabel", "Lupe", "Rosa"]
}

test "a guest can be tailed again after a clean sheet that can't be saved, since that uses no tail" {
  tab = open_level(:coffee, current: Attempt { tails: ["Mabel"] })
  tab.set_storage_full(true)
  helpers.take_clean_sheet(tab)
  for name in ["Felix", "Mabel"] { helpers.tail(tab, name) }
  expect tails_left(tab) == "2 left" and tab.texts(css("tbody td:first-child")) == ["Mabel"]
}

test "a browser that saves nothing still has tails, since a reload loses the whole shift" {
  tab = open_game(address: "/?shift=1", frame_rate: 2, is_storage_full: true)
  helpers.tail(tab, "Felix")
  expect tails_left(tab) == "2 left"
}

// This is as the program wrote it before it had tails or hunches.
const save_before_notebook = `{"shift":{"number":1,"earlier":[`
  + `{"tips":0,"verdict":{"accused":"Mabel","stray":"Mabel"},"ruled_out":[]},`
  + `{"tips":0,"verdict":{"accused":"Gus","stray":"Gus"},"ruled_out":[]}],`
  + `"current":{"tips":1,"ruled_out":["Ada","Basil"]},"is_over":false},"best_stars":12}`

test "a save from before the notebook keeps all that it held, with no tails, hunches or rosettes" {
  set_time_limit(2m)
  tab = open_game(save: save_before_notebook, frame_rate: 2)
  expect tab.is_visible("Afternoon tea") and tab.is_visible("★ 6") and tab.is_visible("Worth ★★☆")
  expect tails_left(tab) == "3 left" and tab.is_visible("Room for 1 hunch")
  for is_ruled_out in [true, true, false] {
    tab.press("n")
    expect tab.is_visible("Rule back in") == is_ruled_out
  }

  for button in ["Next round", "Next round", "Finish the shift"] {
    tab.press("n")
    tab.click("Accuse")
    test_tabs.wait(1s)
    tab.click(button)
    test_tabs.wait(1s)
  }

  expect tab.is_visible("6 of 15 stars. Your best is 12.")
  expect tab.is_visible("0 of 7 rosettes for your hunches.")
}

test "a broken link opens your own shift without a word, and the last number is a good link" {
  set_time_limit(2m)
  tab = open_shift()
  helpers.follow(tab, "Mabel")
  for button in ["Accuse", "Next round"] { press_and_wait(tab, button) }
  for link in ["/?shift=5.", "/?shift=0", "/?shift=1000000"] {
    tab.visit(link)
    expect tab.is_visible("Luncheon") and tab.is_visible("★ 3")
    expect tab.texts(css("dialog, .toasts, [role=alert]")).join("") == ""
  }

  tab.visit("/?shift=999999")
  expect tab.is_visible("Start shift 999999?")
}

test "an accusation that can't be saved is allowed, and a reload undoes it" {
  set_time_limit(2m)
  tab = open_shift()
  tab.set_storage_full(true)
  helpers.follow(tab, "Jun")
  tab.click("Accuse")
  expect tab.texts(css("#verdict strong")) == ["Jun is most offended. It was Mabel."]
  expect tab.has_text(role(:alert), "couldn't be saved")
  tab.reload()
  helpers.follow(tab, "Mabel")
  tab.click("Accuse")
  expect tab.texts(css("#verdict strong")) == ["Well spotted. It was Mabel! ★★★"]
  expect tab.is_visible("★ 3")
}

test "a save may leave out whatever has a default" {
  tab = open_game(save: `{"shift":{"number":1,"earlier":[{}]}}`)
  expect tab.is_visible("Luncheon") and tab.is_visible("Worth ★★★") and tails_left(tab) == "3 left"
  expect saved_in(tab).best_stars == 0 and tab.is_disabled("Clean sheet")
}
