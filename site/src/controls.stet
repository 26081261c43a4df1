// The bar under the map.
import icons { Icon }
import ./pointing
import ./recollection
import ./rules/calendar { date_of, in_words }
import ./service { Pace }

pub view Controls() {
  <div class="controls">
    <p class="today">
      <strong>{in_words(date_of(service.office.day))}</strong>
      <span>
        if recollection.station is none { {service.phase.label} } else { "Held while you remember" }
      </span>
    </p>
    <PauseButton/>
    <div class="segmented" role="group" aria-label="Pace">
      for pace in Pace.all {
        <button aria-pressed={pace == service.pace} on.click={service.set_pace(pace)}>
          {pace.label}
        </button>
      }
    </div>
    <button
      aria-label="Add a cubicle"
      data-tip="Or click the floor to choose where"
      on.click={pointing.build_anywhere()}
    >
      <Icon name={icons.square_plus}/><span class="wide-only">"Add a cubicle"</span>
    </button>
    <button
      class="primary"
      disabled={service.has_last_call_begun}
      on.click={service.skip_to_next_call()}
    >
      <Icon name={icons.phone}/>"Next call"
    </button>
  </div>
}

view PauseButton() {
  live label = if service.is_paused { "Play" } else { "Pause" }

  <button class="icon" aria-label={@label} data-tip={@label} on.click={service.toggle_pause()}>
    <Icon name={if service.is_paused { icons.play } else { icons.pause }}/>
  </button>
}
