// The player's moves. Each gives its rule in shift_moves.stet what it needs to know of the round.
import widgets/toasts
import ./game
import ./rules/attempt { Verdict }
import ./rules/habits { Aspect, differences_between }
import ./rules/hunches { Hunch }
import ./saving { make_move }
import ./shift_numbers

pub fn toggle_ruled_out(guest: Int) {
  name = name_of(guest) else return
  make_move(it => it.toggle_ruled_out(name))
}

pub fn tail(guest: Int) {
  name = name_of(guest) else return

  // If a reload undid it, the tail could be spent again on another guest.
  spends_tail = not game.progress.current.tails.has(name)
  if make_move(it => it.tail(name), must_outlast_reload: spends_tail) == :refused {
    toasts.show("{name} can’t be tailed while your shift can’t be saved.", kind: :warning)
  }
}

pub fn take_tip() {
  dealt = game.round else return
  next = differences_between(dealt.crowds).get(game.progress.known_differences()) else return
  make_move(it => it.take_tip(next))
}

// `replaced` is the measure of the hunch that's being changed, which may be another measure.
pub fn write_hunch(hunch: Hunch, replaced: Aspect?) {
  known = copy game.told
  make_move(it => {
    if replaced is some(aspect) and aspect != hunch.aspect() { it.erase_hunch(aspect) }
    it.write_hunch(hunch, known)
  })
}

pub fn erase_hunch(aspect: Aspect) { make_move(it => it.erase_hunch(aspect)) }

// Returns false if this tab has only caught up with another.
pub fn wipe_notes() -> Bool { make_move(it => it.wipe_notes()) == :made }

pub fn accuse(guest: Int) {
  dealt = game.round else return
  given = Verdict {
    accused: dealt.guests[guest].name,
    stray: dealt.guests[dealt.stray()].name,
    answers: hunches.answers(dealt.crowds),
  }

  make_move(it => it.accuse(given))
}

pub fn move_on() { make_move(it => it.move_on()) }

pub fn start_new_shift() {
  number = shift_numbers.at_random()
  make_move(it => it.replace_with(number))
}

fn name_of(guest: Int) -> Text? { (try game.round).guests[guest].name }
