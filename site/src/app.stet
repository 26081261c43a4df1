import icons { Icon }
import widgets/dialog
import widgets/toasts
import widgets/tooltips
import ./call_card { CallCard }
import ./controls { Controls }
import ./day_clock
import ./double_click_guard { InFrontOfMap }
import ./line_diagram { LineDiagram }
import ./poster
import ./presses
import ./recollection
import ./stage { Stage }
import ./store

// This takes every station's name away, so it's only done for someone who has agreed to that.
claim before store.clear() { dialog.confirm returned true }

// These save the office in their window's turn. Anything else could undo another window's change.
claim never uses Storage.set except [
  day_clock.move_on,
  presses.next_call,
  presses.build_near,
  presses.take_back,
  presses.start_again,
]

view Page() {
  <main class="light" on.keydown.escape={recollection.close()}>
    <Stage/>
    <Controls/>
    <div class="panel">
      <h1><Icon name={icons.phone}/>"Change Here for Mum"</h1>
      <CallCard/>
      <LineDiagram/>
      <footer>
        <button class="ghost small" on.click={await poster.save()}>
          <Icon name={icons.download}/>"Save the map"
        </button>
        <button class="ghost small" on.click={await presses.start_again()}>
          <Icon name={icons.rotate_ccw}/>"Start again"
        </button>
      </footer>
    </div>
    <InFrontOfMap>
      <dialog.ConfirmDialog/>
      <toasts.ToastList/>
    </InFrontOfMap>
    <tooltips.Tooltips/>
  </main>
}
