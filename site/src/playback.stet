// Where the tape has got to, and how it's being played.
import ./game
import ./rules/tape { tape_seconds }

pub const speeds = [1, 2, 4]
const trail_seconds = 2.5

pub var seconds = 0.0
pub var speed = 1
pub var is_playing = false

pub live is_about_to_loop = @is_playing and @seconds > tape_seconds - 0.4 * F64(@speed)

// How much of the stray's trail has been drawn, from 0 to 1.
pub var trail_progress = 0.0

fn prefers_stillness() -> Bool { Window.matches_media("(prefers-reduced-motion: reduce)") }

// A replay of the round has the same tape, so that plays on.
task start_each_round {
  restart on game.which_round

  @seconds = 0.0
  @is_playing = not prefers_stillness()
  @trail_progress = if prefers_stillness() { 1.0 } else { 0.0 }
}

// The tape plays in a loop.
pub fn advance(elapsed: F64) {
  if game.verdict is not none {
    @trail_progress = min(1.0, @trail_progress + elapsed / trail_seconds)
  }

  if not @is_playing { return }
  @seconds += elapsed * F64(@speed)
  if @seconds > tape_seconds { @seconds = 0.0 }
}

pub fn toggle() { @is_playing = not @is_playing }
pub fn set_speed(chosen: Int) { @speed = chosen }
pub fn jump_to(moment: F64) { @seconds = moment.clamp(0.0, tape_seconds) }
pub fn skip(by: F64) { jump_to(@seconds + by) }

// Scrubbing pauses, or the tape would run on from under the player's finger.
pub fn scrub_to(moment: F64) {
  jump_to(moment)
  @is_playing = false
}
