// Saves that today's page didn't write. Keep those of older versions exactly as they are.
import test_tabs { css, wait }
import ./helpers { open_game, saved_in, tails_left }
import ./saves { missed, save_of }

with test_tabs

// This is as the program wrote it before it had tails or hunches.
const save_at_luncheon = `{"shift":{"number":1,"earlier":[`
  + `{"tips":0,"verdict":{"accused":"Mabel","stray":"Mabel"},"ruled_out":[]}],`
  + `"current":{"tips":1,"ruled_out":["Ada"]},"is_over":false},"best_stars":7}`

// This is as the program wrote it before it had tails or hunches.
const save_before_notebook = `{"shift":{"number":1,"earlier":[`
  + `{"tips":0,"verdict":{"accused":"Mabel","stray":"Mabel"},"ruled_out":[]},`
  + `{"tips":0,"verdict":{"accused":"Gus","stray":"Gus"},"ruled_out":[]}],`
  + `"current":{"tips":1,"ruled_out":["Ada","Basil"]},"is_over":false},"best_stars":12}`

// This is as the program wrote it when a shift counted only once it had been finished.
const uncounted_save = `{"shift":{"number":1,"earlier":[`
  + `{"tips":0,"verdict":{"accused":"Mabel","stray":"Mabel"},"ruled_out":[]},`
  + `{"tips":0,"verdict":{"accused":"Gus","stray":"Gus"},"ruled_out":[]},`
  + `{"tips":0,"verdict":{"accused":"Olga","stray":"Olga"},"ruled_out":[]},`
  + `{"tips":0,"verdict":{"accused":"Edie","stray":"Edie"},"ruled_out":[]}],`
  + `"current":{"tips":0,"verdict":{"accused":"Basil","stray":"Dev"},"ruled_out":[]},`
  + `"is_over":false},"best_stars":0}`

test "an older save opens with its tips, verdicts, ruled-out guests and best score" {
  tab = open_game(save: save_at_luncheon, frame_rate: 2)
  tab.press("n")
  expect tab.is_visible("Luncheon") and tab.is_visible("★ 3")
  expect tab.texts(css(".stakes .stars")) == ["★★☆"]
  expect tab.texts(css("#suspect strong")) == ["Ada"]
  tab.click("Rule back in")
  expect saved_in(tab).best_stars == 7
}

test "a save from before the notebook keeps all that it held, with no tails, hunches or rosettes" {
  set_time_limit(2m)
  tab = open_game(save: save_before_notebook, frame_rate: 2)
  expect tab.is_visible("Afternoon tea") and tab.is_visible("★ 6") and tab.is_visible("Worth ★★☆")
  expect tails_left(tab) == "3 left" and tab.is_visible("Room for 1 hunch")
  for is_ruled_out in [true, true, false] {
    tab.press("n")
    expect tab.is_visible("Rule back in") == is_ruled_out
  }

  for button in ["Next round", "Next round", "Finish the shift"] {
    tab.press("n")
    tab.click("Accuse")
    wait(1s)
    tab.click(button)
    wait(1s)
  }

  expect tab.is_visible("6 of 15 stars. Your best is 12.")
  expect tab.is_visible("0 of 7 rosettes for your hunches.")
}

test "an older save from the fifth reveal counts, whether it's finished or left by a link" {
  set_time_limit(2m)
  address = each("/?shift=2", "/")
  tab = open_game(address: address, save: uncounted_save, frame_rate: 2)
  if address != "/" {
    tab.click("Start it")
    expect tab.is_visible("Morning coffee")
  } else {
    expect tab.texts(css("#verdict strong")) == ["Basil is most offended. It was Dev."]
    tab.click("Finish the shift")
    expect tab.is_visible("12 of 15 stars. Your best is 12.")
  }

  expect saved_in(tab).best_stars == 12
}

test "a save may leave out whatever has a default" {
  tab = open_game(save: `{"shift":{"number":1,"earlier":[{}]}}`)
  expect tab.is_visible("Luncheon") and tab.is_visible("Worth ★★★") and tails_left(tab) == "3 left"
  expect saved_in(tab).best_stars == 0 and tab.is_disabled("Clean sheet")
}

test "a damaged save gives a fresh shift, even by a broken link" {
  six_rounds = save_of([missed; 6])
  tab = open_game(address: each("/?shift=0", "/?shift=soup"), save: six_rounds)
  expect tab.is_visible("Morning coffee")
}
