// The red line as a strip, like the one on a platform wall, to be read from top to bottom.
import widgets/toasts
import ./call_card { WeatherIcon }
import ./recollection
import ./rules/calendar { month_in_brief }
import ./rules/cubicle { Station }
import ./rules/story
import ./store

pub view LineDiagram() {
  live to_come = story.calls.size - recollection.line.count(station => station.topic is :story(_))
  var were_unopened = recollection.unopened_stations

  // This watches the list, and not the clock, since the call may be made in another window.
  task announce_openings {
    restart on recollection.unopened_stations

    opened = @were_unopened.filter(station => recollection.open_stations.has(station))
    @were_unopened = recollection.unopened_stations
    match opened {
      [] => {}
      [station] => toasts.show("Now open: {station.name}")
      else => toasts.show("{opened.size} stations now open")
    }
  }

  task show_recalled_station {
    restart on recollection.times_opened

    station = recollection.station else return
    Window.scroll_into_view("stop-{station.platform.x}-{station.platform.y}")

    // On a phone there isn't room for both, and the call matters more than its row.
    Window.scroll_into_view("call")
  }

  <section class="diagram" aria-label="Stations on the red line" follow={0}>
    <ol>
      for station in recollection.open_stations key station.name { <Stop station={station}/> }
    </ol>
    if @to_come > 0 {
      <p class="to-come">"{@to_come.with_noun("call", "calls")} to come"</p>
    }
    if not recollection.unopened_stations.is_empty() {
      <ol class="unopened" aria-label="Not open yet">
        for station in recollection.unopened_stations key station.name { <Stop station={station}/> }
      </ol>
    }
    <p class="terminus">"The Window"</p>
  </section>
}

view Stop(station: Station) {
  <li
    id="stop-{station.platform.x}-{station.platform.y}"
    class.added={station.topic is not :story(_)}
  >
    <button
      class="plain"
      aria-current={if station == recollection.featured { "true" } else { "false" }}
      on.click={recollection.open(station)}
    >
      <span class="name">{station.name}</span>
      match store.office.entry_for(station) {
        :open(recalled) => {
          <small>{month_in_brief(recalled.date.year_month())}</small>
          <WeatherIcon weather={recalled.call.weather}/>
        }
        :opens_in(month) => <small>"Opens {month_in_brief(month)}"</small>
      }
    </button>
  </li>
}
