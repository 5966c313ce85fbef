// The time of day and the breeze, with their controls.
import icons { Icon }
import json { Json }
import storage
import ./water/light { Light }
import ./commands

type Percent = Int where 0 <= it <= 100

data Weather { light: Light = :sunset, breeze: Percent = 45 }
Weather is Json

live saved = storage.slot("weather", Weather {})
pub var is_paused = Window.matches_media("(prefers-reduced-motion: reduce)")

pub live light = @saved.value.light
pub live breeze = F64(@saved.value.breeze) / 55.0

fn set_light(light: Light) { @saved.change(it => it.light = light) }
fn set_breeze(percent: Percent) { @saved.change(it => it.breeze = percent) }

pub view WeatherPanel() {
  <section class="weather" aria-label="Weather">
    <div class="segmented" role="group" aria-label="Light">
      for choice in Light.all {
        <button class="small" aria-pressed={@light == choice} on.click={set_light(choice)}>
          {choice.label}
        </button>
      }
    </div>
    <div class="controls">
      <label>
        "Breeze"
        <input
          type="range"
          min="0"
          max="100"
          value={@saved.value.breeze}
          on.input={set_breeze(value)}
          on.keydown={commands.keep_arrows(event)}
        />
      </label>
      <PauseButton/>
    </div>
  </section>
}

view PauseButton() {
  live label = if @is_paused { "Let the water move" } else { "Hold the water still" }

  <button
    class="ghost icon small"
    aria-label={@label}
    data-tip={@label}
    on.click={@is_paused = not @is_paused}
  >
    <Icon name={if @is_paused { icons.play } else { icons.pause }}/>
  </button>
}
