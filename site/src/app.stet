import icons { Icon }
import widgets/dialog
import widgets/toasts
import widgets/tooltips
import ./call_card { CallCard }
import ./camera
import ./controls { Controls }
import ./line_diagram { LineDiagram }
import ./pointing
import ./poster
import ./recollection
import ./service
import ./stage { Stage }

// This takes every station's name away, so it's only done for someone who has agreed to that.
claim before service.start_again() { dialog.confirm returned true }

// These save the office in their window's turn. Anything else could undo another window's change.
claim never uses Storage.set except [
  service.move_on,
  service.skip_to_next_call,
  service.build_near,
  service.take_back,
  service.start_again,
]

view Page() {
  <main class="light" on.keydown.escape={recollection.close()}>
    <Stage/>
    <Controls/>
    <div class="panel">
      <h1><Icon name={icons.phone}/>"Change Here for Mum"</h1>
      <CallCard/>
      <LineDiagram/>
      <footer>
        <button class="ghost small" on.click={await poster.save()}>
          <Icon name={icons.download}/>"Save the map"
        </button>
        <button class="ghost small" on.click={await start_again()}>
          <Icon name={icons.rotate_ccw}/>"Start again"
        </button>
      </footer>
    </div>
    <div class="in-front" on.pointerup={pointing.press_in_front(event)}>
      <dialog.ConfirmDialog/>
      <toasts.ToastList/>
    </div>
    <tooltips.Tooltips/>
  </main>
}

fn start_again() {
  detail = "Every station will go, along with the cubicles that you added."
  if await dialog.confirm(
    "Go back to the first day?",
    detail: detail,
    accept: "Clear the floor",
    is_destructive: true,
  ) {
    if await service.start_again() { camera.zoom(0.0) }
  }
}
