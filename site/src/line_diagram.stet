// The red line as a strip, like the one on a platform wall, to be read from top to bottom.
import zone
import ./call_card { WeatherIcon }
import ./recollection
import ./rules/cubicle { Station }
import ./rules/memory
import ./rules/story

pub view LineDiagram() {
  live to_come = story.calls.size - recollection.line.count(station => station.topic is :story(_))

  task show_recalled_station {
    restart on recollection.times_opened

    station = recollection.station else return
    Window.scroll_into_view("stop-{station.platform.x}-{station.platform.y}")

    // On a phone there isn't room for both, and the call matters more than its row.
    Window.scroll_into_view("call")
  }

  <section class="diagram" aria-label="Stations on the red line" follow={0}>
    <ol>
      for station in recollection.line key station.name { <Stop station={station}/> }
    </ol>
    if @to_come > 0 {
      <p class="to-come">"{@to_come.with_noun("call", "calls")} to come"</p>
    }
    <p class="terminus">"The Window"</p>
  </section>
}

view Stop(station: Station) {
  live recalled = memory.recall(station.topic)

  <li
    id="stop-{station.platform.x}-{station.platform.y}"
    class.aside={station.topic is not :story(_)}
  >
    <button
      class="plain"
      aria-current={if station == recollection.featured { "true" } else { "false" }}
      on.click={recollection.open(station)}
    >
      <span class="name">{station.name}</span>
      <small>{zone.format("%b %Y", @recalled.date.start_of_day())}</small>
      <WeatherIcon weather={@recalled.call.weather}/>
    </button>
  </li>
}
