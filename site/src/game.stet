// The shift that's being played, and its current round. The shift is kept in the browser, and its
// rounds are dealt again from its number.
import widgets/toasts
import ./patience { Patience }
import ./rules/cards
import ./rules/habits { Aspect, differences_between }
import ./rules/hunches { Hunch }
import ./rules/levels { Level }
import ./rules/shift { Verdict }
import ./saving { make_move }
import ./shift_numbers

pub live progress = saving.current.shift
pub live best_stars = saving.current.best_stars
pub live serial = @progress.serial
pub live verdict = @progress.current.verdict

// A round takes a moment to deal, so it depends only on these two and not on the whole shift.
pub live shift_number = @progress.number
pub live level = @progress.level()

pub live round = @level.deal(@shift_number, most_tries: Patience.most_tries(@shift_number))
  .map(dealt => Frozen.of(dealt))

pub live conventions = @level.conventions(@shift_number)

pub live told = if @round is some(dealt) {
  cards.told_aspects(dealt.crowds, @progress.known_differences())
} else {
  List<Aspect>()
}

pub fn take_tip() {
  dealt = @round else return
  next = differences_between(dealt.crowds).get(@progress.known_differences()) else return
  make_move(it => it.take_tip(next))
}

// `replaced` is the measure of the hunch that's being changed, which may be another measure.
pub fn write_hunch(hunch: Hunch, replaced: Aspect?) {
  known = copy @told
  make_move(it => {
    if replaced is some(aspect) and aspect != hunch.aspect() { it.erase_hunch(aspect) }
    it.write_hunch(hunch, known)
  })
}

pub fn erase_hunch(aspect: Aspect) { make_move(it => it.erase_hunch(aspect)) }

pub fn toggle_ruled_out(guest: Int) {
  dealt = @round else return
  name = copy dealt.guests[guest].name
  make_move(it => it.toggle_ruled_out(name))
}

pub fn tail(guest: Int) {
  dealt = @round else return
  name = copy dealt.guests[guest].name

  // If a reload undid it, the tail could be spent again on another guest.
  spends_tail = not @progress.current.tails.has(name)
  if make_move(it => it.tail(name), must_outlast_reload: spends_tail) == :refused {
    toasts.show("{name} can’t be tailed while your shift can’t be saved.", kind: :warning)
  }
}

// Returns false if this tab has only caught up with another.
pub fn wipe_notes() -> Bool { make_move(it => it.wipe_notes()) == :made }

pub fn accuse(guest: Int) {
  dealt = @round else return
  given = Verdict {
    accused: dealt.guests[guest].name,
    stray: dealt.guests[dealt.stray()].name,
    answers: hunches.answers(dealt.crowds),
  }

  make_move(it => it.accuse(given))
}

pub fn move_on() { make_move(it => it.move_on()) }

pub fn start_new_shift() {
  number = shift_numbers.at_random()
  make_move(it => it.replace_with(number))
}
