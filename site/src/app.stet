import ./service
import ./stage { Stage }

view Page() {
  <main class="light">
    <Stage/>
    <div class="controls"><button on.click={service.next_day()}>"Next day"</button></div>
  </main>
}
