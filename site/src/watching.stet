// Who the player has their eye on. Guests are known here by their place in the round's list.
import widgets/dialog
import ./game
import ./moves
import ./playback
import ./rules/comparing { beside_stray }
import ./rules/habits { Aspect }
import ./rules/notebook { Entry }
import ./rules/sides { Side }

// The round's own page is its briefing, and after the accusation its evidence.
pub type Paper = round | notebook

// What the form under the cards is open for.
pub type Editing = nothing | new_hunch | hunch_on(Aspect)

pub var suspect: Int? = none
pub var highlighted: Side? = none
pub var paper = Paper.round
pub var editing = Editing.nothing

pub live ruled_out = Set.of(guests_named(game.progress.current.ruled_out))
pub live tailed = guests_named(game.progress.current.notebook())

// These are the only figures and stops that the page has before the accusation.
pub live entries = if game.round is some(round) {
  @tailed.map(guest => notebook.entry(round.guests, round.tape, guest))
} else {
  List<Entry>()
}

pub live suspect_name: Text? = if @suspect is some(i) {
  game.round?.guests.get(i)?.name
} else {
  none
}

// After the accusation, the guest who is followed is compared with the stray.
pub live compared = beside_stray(@suspect_name, game.verdict?.stray)

pub live can_tail = @suspect_name is some(name)
  and game.verdict is none
  and (game.progress.current.tails_left() > 0 or game.progress.current.tails.has(name))

fn guests_named(names: [Text]) -> List<Int> {
  round = game.round else return []
  names.filter_map(name => round.guests.find_where(guest => guest.name == name))
}

// Each attempt starts afresh, and so does its reveal, where a wrong pick starts out chosen.
task start_afresh {
  restart on game.which_attempt, game.verdict

  @suspect = if game.verdict is some(verdict) and not verdict.is_right() {
    guests_named([verdict.accused]).first()
  } else {
    none
  }

  @highlighted = none
  @paper = :round
  Window.scroll("html", 0, 0)

  // Another tab may have got here while this one was asking about the notes that it left behind.
  offer_clean_sheet.stop()
}

pub action offer_clean_sheet() {
  skip if running

  is_wanted = await dialog.confirm(
    "Wipe your notes for this round?",
    detail: "Tips stay told and paid for. Tails aren’t returned, but the same guests can be tailed again.",
    accept: "Wipe them",
    decline: "Keep them",
    is_destructive: true,
  )
  if not is_wanted or not moves.wipe_notes() { return }

  @suspect = none
  @highlighted = none
  @editing = :nothing
  playback.jump_to(0.0)
  Window.scroll("html", 0, 0)
}

pub fn turn_to(chosen: Paper) { @paper = chosen }

pub fn set_editing(chosen: Editing) { @editing = chosen }

pub fn follow(guest: Int?) { @suspect = guest }

pub fn watch_from(guest: Int, seconds: F64) {
  @suspect = guest
  playback.jump_to(seconds)
  Window.scroll_into_view("room")
}

// Steps through the guests in the order of their names, forward for 1 and back for -1.
pub fn follow_next(step: Int) {
  from = @suspect else (if step > 0 { -1 } else { 0 })
  @suspect = (from + step).floor_mod(game.level.headcount)
}

pub fn toggle_highlight(side: Side) {
  @highlighted = if @highlighted == side { none } else { side }
}

pub fn toggle_ruled_out() { moves.toggle_ruled_out(@suspect else return) }

pub fn tail() {
  if not @can_tail { return }
  moves.tail(@suspect else return)
  @paper = :notebook
}
