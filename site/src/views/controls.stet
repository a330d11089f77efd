// The tape's controls.
import icons { Icon }
import ../playback
import ../rules/tape { tape_seconds }

pub view Controls() {
  live clock = clock_text(playback.seconds)

  <div class="controls">
    <button
      class="icon"
      aria-label={if playback.is_playing { "Pause" } else { "Play" }}
      on.click={playback.toggle()}
    >
      <Icon name={if playback.is_playing { icons.pause } else { icons.play }}/>
    </button>
    <input
      type="range"
      aria-label="Time"
      aria-valuetext={@clock}
      min="0"
      max={tape_seconds}
      step="0.1"
      value={playback.seconds}
      on.input={playback.scrub_to(value)}
    />
    <span class="clock">{@clock}</span>
    <div class="segmented" role="group" aria-label="Speed">
      for speed in playback.speeds {
        <button aria-pressed={speed == playback.speed} on.click={playback.set_speed(speed)}>
          "{speed}×"
        </button>
      }
    </div>
  </div>
}

fn clock_text(seconds: F64) -> Text {
  whole = seconds.floor().to_int_clamped()
  "{whole / 60}:{(whole % 60).zero_pad(2)}"
}
