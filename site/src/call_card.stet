// The card that shows Martin's half of one call.
import icons { Icon }
import ./recollection
import ./rules/calendar { Weather, in_words, month_in_words }
import ./rules/cubicle { Station }
import ./store

pub view CallCard() {
  <section id="call" class="call" aria-label="The call" tabindex="-1">
    if recollection.featured is some(station) {
      <Transcript station={station}/>
      <footer>
        <StepButton label="Previous station" icon={icons.chevron_up} stops={-1}/>
        <StepButton label="Next station" icon={icons.chevron_down} stops={1}/>
        if recollection.station is none {
          <small>
            "Touch a station to recall its call."<br/>"Click the floor to add a cubicle."
          </small>
        } else {
          <button class="small" on.click={recollection.close()}>"Back to today"</button>
        }
      </footer>
    } else {
      <h2>"Nearly lunchtime"</h2>
      <p>
        "Every day Martin rings his mum, and carries the phone to the window to tell her the weather."
      </p>
      <p>"The red line is the cord."</p>
    }
  </section>
}

view Transcript(station: Station) {
  <div aria-live={if recollection.station is none { "off" } else { "polite" }}>
    <h2>{station.name}</h2>
    match store.office.entry_for(station) {
      :open(recalled) => {
        <p class="date">"{in_words(recalled.date)} · {recalled.call.weather.label}"</p>
        <blockquote>
          for line in recalled.call.lines { <p>{line}</p> }
          <p class="sky"><WeatherIcon weather={recalled.call.weather}/>{recalled.call.sky}</p>
        </blockquote>
      }
      :opens_in(month) => {
        <p class="date">"Opens {month_in_words(month)}"</p>
        <p class="not-yet">"He hasn't made this call yet."</p>
      }
    }
  </div>
}

view StepButton(label: Str, icon: icons.Drawing, stops: Int) {
  <button
    class="icon small"
    aria-label={label}
    data-tip={label}
    disabled={recollection.neighbor(stops) is none}
    on.click={if recollection.neighbor(stops) is some(station) { recollection.open(station) }}
  >
    <Icon name={icon}/>
  </button>
}

pub view WeatherIcon(weather: Weather) { <Icon name={icon_for(weather)}/> }

table icon_for(weather: Weather) -> icons.Drawing {
  :sun     => icons.sun
  :heat    => icons.thermometer_sun
  :cloud   => icons.cloud
  :wind    => icons.wind
  :showers => icons.cloud_sun_rain
  :rain    => icons.cloud_rain
  :storm   => icons.cloud_lightning
  :fog     => icons.cloud_fog
  :frost   => icons.snowflake
  :snow    => icons.cloud_snow
}
