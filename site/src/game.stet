// The shift that's being played, and its current round. The shift is kept in the browser, and its
// rounds are dealt again from its number.
import json
import router
import storage
import widgets/dialog
import widgets/toasts
import ./patience { Patience }
import ./rules/cards
import ./rules/habits { Aspect, differences_between }
import ./rules/hunches { Hunch }
import ./rules/levels { Level, ShiftNumber, last_shift_number }
import ./rules/saved { Saved }
import ./rules/shift { Shift, Verdict }

const save_key = "ballroom"

var first_number = linked_number() else random_number()

// Serials count up from the time at which there was no save, so none comes round again if another
// tab erases it.
var first_serial = Clock.now().ms()

live saved = storage.slot(
  save_key,
  Saved.first(@first_number, @first_serial),
  on.outside_change: @first_serial = Clock.now().ms(),
)

// Once a save has failed, the slot holds on to it, and neither hears another tab nor writes over
// one. So this is what the browser had at the last try, by which to tell if another has moved
// since.
var last_stored: Saved? = none
live other_tabs = storage.watch(save_key, on.outside_change: give_way())

pub live progress = @saved.value.shift
pub live best_stars = @saved.value.best_stars
pub live serial = @progress.serial
pub live verdict = @progress.current.verdict

// A round takes a moment to deal, so it depends only on these two and not on the whole shift.
pub live shift_number = @progress.number
pub live level = @progress.level()

pub live round = @level.deal(@shift_number, most_tries: Patience.most_tries(@shift_number))
  .map(dealt => Frozen.of(dealt))

pub live conventions = @level.conventions(@shift_number)

pub live told = if @round is some(dealt) {
  cards.told_aspects(dealt.crowds, @progress.known_differences())
} else {
  List<Aspect>()
}

fn stored() -> Saved? { json.try_decode<Saved>(try Storage.get(:local, save_key)) }

fn overwrite(value: Saved) {
  @saved.set(value)
  @last_stored = stored()
}

// Moves that couldn't be saved give way to another tab's.
fn give_way() {
  if not @saved.has_failed { return }
  newest = stored() else return
  if newest.has_moved_since(@last_stored) { overwrite(newest) }
}

// Changes the newest save, along with any of this tab's moves that are still to be saved.
fn change_save(change: pure fn(edit Saved) -> Bool) -> ignorable Bool {
  give_way()
  result = @saved.change(change)
  if @saved.has_failed { overwrite(@saved.value) }
  result
}

// A tab that was asleep may have missed another tab's moves. So a move counts only if the saved
// shift is the one that's shown, and otherwise the tab just catches up.
// Returns true if it changed the shift.
fn make_move(move: pure fn(edit Shift)) -> ignorable Bool {
  shown = copy @progress
  change_save(it => {
    if it.shift != shown { return false }
    it.play(move)
    it.shift != shown
  })
}

pub fn take_tip() {
  dealt = @round else return
  next = differences_between(dealt.crowds).get(@progress.known_differences()) else return
  make_move(it => it.take_tip(next))
}

// `replaced` is the measure of the hunch that's being changed, which may be another measure.
pub fn write_hunch(hunch: Hunch, replaced: Aspect?) {
  known = copy @told
  make_move(it => {
    if replaced is some(aspect) and aspect != hunch.aspect() { it.erase_hunch(aspect) }
    it.write_hunch(hunch, known)
  })
}

pub fn erase_hunch(aspect: Aspect) { make_move(it => it.erase_hunch(aspect)) }

pub fn toggle_ruled_out(guest: Int) {
  dealt = @round else return
  name = copy dealt.guests[guest].name
  make_move(it => it.toggle_ruled_out(name))
}

pub fn tail(guest: Int) {
  dealt = @round else return
  (name, before) = (copy dealt.guests[guest].name, copy @progress)
  is_taken = make_move(it => it.tail(name)) and not before.current.tails.has(name)

  // A reload would go back to the last save, and so hand out this tail again.
  if is_taken and @saved.has_failed and Storage.get(:local, save_key) is not none {
    make_move(it => it = before)
    toasts.show("{name} can’t be tailed while your shift can’t be saved.", kind: :warning)
  }
}

// Returns false if this tab had missed another's move, and so has only caught up.
pub fn wipe_notes() -> Bool {
  var wiped = copy @progress
  wiped.wipe_notes()
  make_move(it => it.wipe_notes())
  @progress == wiped
}

pub fn accuse(guest: Int) {
  dealt = @round else return
  given = Verdict {
    accused: dealt.guests[guest].name,
    stray: dealt.guests[dealt.stray()].name,
    answers: hunches.answers(dealt.crowds),
  }

  make_move(it => it.accuse(given))
}

pub fn move_on() { make_move(it => it.move_on()) }

pub fn start_new_shift() {
  number = random_number()
  make_move(it => it.replace_with(number))
}

fn random_number() -> ShiftNumber { 1 + Random.below(last_shift_number) }

fn linked_number() -> ShiftNumber? { ShiftNumber.of(try router.query("shift")?.to_int()) }

// On a first visit the shift is only the slot's default, which a reload would draw again.
task keep_first_shift {
  if @saved.found is none { overwrite(@saved.value) }
}

// A friend's link has a shift's number in it. That's then taken out of the address, so that a
// reload doesn't follow it again.
task follow_link {
  number = linked_number() else return

  // Another tab may replace the shift while the question is open, and then it's asked afresh.
  var agreed: Shift? = none
  while not change_save(it => it.follow_link(number, agreed)) {
    agreed = copy @progress
    if not await may_leave_shift(number) { break }
  }

  router.replace("/")
}

fn may_leave_shift(number: ShiftNumber) -> Bool {
  detail = if @level == :gala and @verdict is not none {
    "This shift’s stars have been counted toward your best score. You’ll only miss its report."
  } else {
    "You’ll lose the shift that you’re in the middle of."
  }

  await dialog.confirm(
    "Start shift {number}?",
    detail: detail,
    accept: "Start it",
    decline: "Keep mine",
  )
}
