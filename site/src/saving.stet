// Keeps the shift and the best score in the browser, and the same in every tab.
//
// If a save fails, the slot shows a notice, and this tab plays on with moves that are unsaved. They
// stay so until one of these happens:
// - A later move finds room, and saves them all.
// - Another tab saves a move, and they give way to it.
// - The page is reloaded, and they're lost.
import json
import storage
import ./rules/saved { Saved }
import ./rules/shift { Shift }
import ./shift_numbers

const save_key = "ballroom"

var first_number = shift_numbers.in_address() else shift_numbers.at_random()

// Serials count up from the time at which there was no save, so none comes round again if another
// tab erases it.
var first_serial = Clock.now().ms()

live slot = storage.slot(
  save_key,
  Saved.first(@first_number, @first_serial),
  on.outside_change: @first_serial = Clock.now().ms(),
)

// The save as this tab has it, along with any unsaved moves.
pub live current = @slot.value

// On a first visit the shift is only the slot's default, which a reload would draw again.
task keep_first_shift {
  if @slot.found is none { overwrite(@slot.value) }
}

pub type Outcome =
  | made       // The shift is as the move leaves it, even if another tab made that move first.
  | caught_up  // This tab had missed another's move, and shows that in place of its own.
  | refused    // The move had to outlast a reload, and couldn't be saved.

// The move is made on the shift that's shown. A tab that was asleep may have missed another's
// moves, so it counts only if that's still the newest.
pub fn make_move(move: fn(edit Shift), must_outlast_reload: Bool = false) -> ignorable Outcome {
  shown = copy @current.shift
  var moved = copy shown
  move(edit moved)

  before = change(it => {
    newest = copy it
    if newest.shift == shown { it.play(shift => shift = copy moved) }
    newest
  })

  if @current.shift != moved { return :caught_up }
  if must_outlast_reload and before.shift != moved and would_reload_go_back() {
    overwrite(before)
    return :refused
  }

  :made
}

// Changes the newest save, and saves that along with any unsaved moves.
pub fn change<R: Owned>(make_change: pure fn(edit Saved) -> R) -> R {
  give_way_to_other_tabs()
  result = @slot.change(make_change)

  // After a failure, the slot refuses to write if another tab has, even one that only opened the
  // game. Another tab's move would have been taken above, so it's safe to insist. With no room this
  // fails too, but it still notes what the browser has.
  if @slot.has_failed { overwrite(@slot.value) }
  result
}

// The rest is for when a save has failed.

// What the browser had after this tab last tried to write over it.
var stored_at_last_try: Saved? = none

// A slot whose save has failed stops hearing other tabs, so this listens in its place.
live _listener = storage.watch(save_key, on.outside_change: give_way_to_other_tabs())

fn give_way_to_other_tabs() {
  if not @slot.has_failed { return }
  newest = stored() else return
  if newest.has_moved_since(@stored_at_last_try) { overwrite(newest) }
}

// With nothing stored, a reload has no earlier point of this shift to go back to.
fn would_reload_go_back() -> Bool {
  @slot.has_failed and Storage.get(:local, save_key) is not none
}

// This tab takes the value, whether or not the browser has room for it.
fn overwrite(value: Saved) {
  @slot.set(value)
  @stored_at_last_try = stored()
}

fn stored() -> Saved? { json.try_decode<Saved>(try Storage.get(:local, save_key)) }
