// The bar under the map.
import icons { Icon }
import ./additions
import ./day_clock { Pace }
import ./presses
import ./recollection
import ./rules/calendar { date_of, in_words }
import ./store

live status = if recollection.station is not none {
  "Held while you remember"
} else if day_clock.has_last_call_begun {
  "End of the line"
} else {
  day_clock.phase.label
}

pub view Controls() {
  <div class="controls">
    <p class="today">
      <strong>{in_words(date_of(store.office.day))}</strong><span>{@status}</span>
    </p>
    <PauseButton/>
    <PaceButtons/>
    <button
      aria-label="Add a cubicle"
      data-tip="To choose where, click the floor or press Enter on the map"
      on.click={presses.build_anywhere()}
    >
      <Icon name={icons.square_plus}/><span class="optional">"Add a cubicle"</span>
    </button>
    <TakeBackButton/>
    <OnwardButton/>
  </div>
}

view PauseButton() {
  live label = if day_clock.is_paused { "Play" } else { "Pause" }

  <button class="icon" aria-label={@label} data-tip={@label} on.click={day_clock.toggle_pause()}>
    <Icon name={if day_clock.is_paused { icons.play } else { icons.pause }}/>
  </button>
}

view PaceButtons() {
  <div class="segmented" role="group" aria-label="Pace">
    for pace in Pace.all {
      <button aria-pressed={pace == day_clock.pace} on.click={day_clock.set_pace(pace)}>
        {pace.label}
      </button>
    }
  </div>
}

view TakeBackButton() {
  <button
    class="take-back"
    aria-label="Take it back"
    data-tip="Take back the latest cubicle that you added"
    disabled={not additions.can_take_back}
    on.click={presses.take_back()}
  >
    <Icon name={icons.undo_2}/><span class="optional">"Take it back"</span>
  </button>
}

// Once there are no more calls to come, it goes through the old ones.
view OnwardButton() {
  live is_over = day_clock.has_last_call_begun
  live label = if @is_over { "Read down the line" } else { "Next call" }

  <button
    class="primary"
    aria-label={@label}
    on.click={if @is_over { recollection.read_on() } else { presses.next_call() }}
  >
    <Icon name={if @is_over { icons.book_open } else { icons.skip_forward }}/>
    <span class="optional">{@label}</span>
  </button>
}
