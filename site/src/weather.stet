// The time of day and the breeze, with their controls.
import icons { Icon }
import ./commands
import ./light { Light }

pub var light = Light.sunset
var breeze_percent = 45
pub var is_paused = Window.matches_media("(prefers-reduced-motion: reduce)")

pub live breeze = F64(@breeze_percent) / 55.0

pub view WeatherPanel() {
  <section class="weather" aria-label="Weather">
    <div class="segmented" role="group" aria-label="Light">
      for choice in Light.all {
        <button class="small" aria-pressed={@light == choice} on.click={@light = choice}>
          {choice.label}
        </button>
      }
    </div>
    <div class="controls">
      <label>
        "Breeze"
        <input
          type="range"
          min="0"
          max="100"
          value={edit @breeze_percent}
          on.keydown={commands.keep_arrows(event)}
        />
      </label>
      <PauseButton/>
    </div>
  </section>
}

view PauseButton() {
  live label = if @is_paused { "Let the water move" } else { "Hold the water still" }

  <button
    class="ghost icon small"
    aria-label={@label}
    data-tip={@label}
    on.click={@is_paused = not @is_paused}
  >
    <Icon name={if @is_paused { icons.play } else { icons.pause }}/>
  </button>
}
