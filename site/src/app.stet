import widgets/tooltips
import ./controls { Controls }
import ./stage { Stage }

view Page() {
  <main class="light">
    <Stage/>
    <Controls/>
    <tooltips.Tooltips/>
  </main>
}
