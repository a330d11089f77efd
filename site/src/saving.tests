// What happens when a save fails.
import random
import test_tabs { BrowserTab, css, role, wait }
import ./helpers {
  dealt, follow, open_beside, open_game, open_level, open_shift, rule_out, ruled_out_names,
  saved_in, saved_text, store, tail, tails_left, take_clean_sheet,
}
import ./rules/attempt { Attempt }
import ./saves { judged, played, save_at, save_of }

with test_tabs

// Felix is ruled out and saved. Jun is ruled out while storage is full, and then it's freed.
fn open_with_unsaved_move() -> BrowserTab {
  tab = open_shift()
  rule_out(tab, "Felix")
  tab.set_storage_full(true)
  rule_out(tab, "Jun")
  tab.set_storage_full(false)
  tab.click("Dismiss")
  tab
}

// What can happen to a tab. Another may move, or only open the game, which writes the same save in
// its own words. This one hears of that unless it's asleep.
type Happening = move | fill_or_free | other_moves | other_opens

test "a tab that can't save isn't taken to be out of date" {
  tab = open_shift()
  tab.set_storage_full(true)
  for button in ["Next guest", "Rule out", "Next guest", "Accuse", "Next round"] {
    tab.click(button)
  }

  expect tab.is_visible("Luncheon")
}

test "an accusation that can't be saved is allowed, and a reload undoes it" {
  set_time_limit(2m)
  tab = open_shift()
  tab.set_storage_full(true)
  follow(tab, "Jun")
  tab.click("Accuse")
  expect tab.texts(css("#verdict strong")) == ["Jun is most offended. It was Mabel."]
  expect tab.has_text(role(:alert), "couldn't be saved")
  tab.reload()
  follow(tab, "Mabel")
  tab.click("Accuse")
  expect tab.texts(css("#verdict strong")) == ["Well spotted. It was Mabel! ★★★"]
  expect tab.is_visible("★ 3")
}

test "if no other tab has moved, the next move saves all those that couldn't be saved" {
  set_time_limit(2m)
  tab = open_shift()
  rule_out(tab, "Felix")
  tab.set_storage_full(true)
  for name in ["Jun", "Lupe"] { rule_out(tab, name) }
  tab.set_storage_full(false)
  if each(false, true) { open_beside().close() }
  rule_out(tab, "Milo")
  tab.reload()
  expect ruled_out_names(tab, :coffee) == ["Felix", "Jun", "Lupe", "Milo"]
}

test "a tab whose save failed catches up with another's move, and then saves as usual" {
  set_time_limit(2m)
  tab = open_with_unsaved_move()
  other = open_beside()
  rule_out(other, "Rosa")
  other.close()
  follow(tab, "Mabel")
  tab.click("Accuse")
  wait(1s)
  tab.click("Next round")
  tab.reload()
  expect tab.is_visible("Luncheon") and tab.is_visible("★ 3")
  expect saved_in(tab).shift.earlier[0].ruled_out == ["Felix", "Rosa"]
}

test "a tab whose save failed gets no second guess after another's accusation" {
  set_time_limit(2m)
  tab = open_with_unsaved_move()
  follow(tab, "Mabel")
  if each(true, false) {
    other = open_beside()
    follow(other, "Rosa")
    other.click("Accuse")
    expect not tab.is_visible("Accuse")
  } else {
    store(tab, save_of([judged("Rosa", "Mabel")]), is_heard: false)
    tab.click("Accuse")
  }

  for _ in 0..2 {
    expect tab.texts(css("#verdict strong")) == ["Rosa is most offended. It was Mabel."]
    expect tab.is_visible("★ 0")
    tab.reload()
  }
}

test "every kind of move is saved by a tab that has caught up after a failed save" {
  set_time_limit(3m)
  (moves, buttons) = each(
    (3, "Buy a tip for a star"),
    (3, "Next guest, Tail"),
    (3, "Next guest, Accuse"),
    (5, "Next round"),
    (14, "Finish the shift"),
    (15, "Start a new shift"),
  )
  tab = open_shift()
  tab.set_storage_full(true)
  for key in ["n", "x"] { tab.press(key) }
  tab.set_storage_full(false)
  store(tab, played(1, moves))
  wait(1s)
  for button in buttons.split_text(", ") { tab.click(button) }
  expect saved_text(tab) != played(1, moves)
  work = css(".masthead, #tails-left, #verdict strong, #total")
  shown = tab.texts(work)
  tab.reload()
  expect tab.texts(work) == shown
}

test "moves from before a first save give way to another tab's, but not to its opening the game" {
  set_time_limit(2m)
  tab = open_game(address: "/?shift=1", frame_rate: 2, is_storage_full: true)
  rule_out(tab, "Felix")
  tab.set_storage_full(false)
  other = open_beside()
  if each(true, false) {
    for key in ["n", "x"] { other.press(key) }
    expect tab.texts(css(".sidebar")) == other.texts(css(".sidebar"))
    expect saved_in(tab).shift.number != 1
  } else {
    rule_out(tab, "Jun")
    tab.reload()
    expect ruled_out_names(tab, :coffee) == ["Felix", "Jun"]
  }
}

test "however storage fills and another tab plays, each move is saved or gives way to the other's" {
  set_time_limit(3m)
  var rng = random.new(each(1, 2, 3))
  tab = open_game(save: save_at(:coffee), frame_rate: 1)
  guests = dealt(:coffee).guests

  // The model has the guests who are ruled out in the save, and in the tab.
  var kept = List<Text>(), shown = List<Text>(), is_full = false, is_behind = false
  var followed = -1
  for step in 1..=70 {
    happening = Happening.all[rng.below(Happening.all.size)]
    match happening {
      :move => {
        followed = (followed + 1) % guests.size
        name = copy guests[followed].name
        for key in ["n", "x"] { tab.press(key) }
        if is_behind {
          shown = copy kept
          is_behind = false
        } else {
          shown = if shown.has(name) {
            shown.filter(other => other != name)
          } else {
            shown + [name]
          }

          if not is_full { kept = copy shown }
        }

        expect tab.is_visible("Rule back in") == shown.has(name)
      }
      :fill_or_free => {
        is_full = not is_full
        tab.set_storage_full(is_full)
      }
      :other_moves | :other_opens => {
        if happening == :other_moves {
          kept.push("Guest {step}")
          is_behind = true
        }

        is_heard = rng.below(2) == 0
        save = save_of([Attempt { ruled_out: kept }])
        tab.set_storage_full(false)
        store(tab, save + " ".repeat(step), is_heard: is_heard)
        tab.set_storage_full(is_full)
        if is_heard and is_behind {
          shown = copy kept
          is_behind = false
        }
      }
    }

    expect saved_in(tab).shift.current.ruled_out == kept
  }
}

test "a tail that can't be saved isn't given, since a reload would return it" {
  tab = open_level(:coffee, current: Attempt { tails: ["Mabel"] })
  tab.set_storage_full(true)
  tail(tab, "Felix")
  expect tails_left(tab) == "2 left"
  expect tab.has_text(css(".toasts"), "Felix can’t be tailed")
  tab.set_storage_full(false)
  tab.click("Tail")
  expect tails_left(tab) == "1 left" and saved_in(tab).shift.current.tails == ["Mabel", "Felix"]
}

test "a tab whose last save failed doesn't write over the tails that another has used since" {
  tab = open_level(:coffee, current: Attempt { tails: ["Mabel"] })
  tab.set_storage_full(true)
  tail(tab, "Felix")
  tab.set_storage_full(false)
  newer = save_of([Attempt { tails: ["Mabel", "Lupe", "Rosa"] }])
  store(tab, newer, is_heard: false)
  tab.click("Tail")
  expect saved_in(tab).shift.current.tails == ["Mabel", "Lupe", "Rosa"]
  expect tab.texts(css("tbody td:first-child")) == ["Mabel", "Lupe", "Rosa"]
}

test "a guest can be tailed again after a clean sheet that can't be saved, since that uses no tail" {
  tab = open_level(:coffee, current: Attempt { tails: ["Mabel"] })
  tab.set_storage_full(true)
  take_clean_sheet(tab)
  for name in ["Felix", "Mabel"] { tail(tab, name) }
  expect tails_left(tab) == "2 left" and tab.texts(css("tbody td:first-child")) == ["Mabel"]
}

test "a browser that saves nothing still has tails, since a reload loses the whole shift" {
  tab = open_game(address: "/?shift=1", frame_rate: 2, is_storage_full: true)
  tail(tab, "Felix")
  expect tails_left(tab) == "2 left"
}
