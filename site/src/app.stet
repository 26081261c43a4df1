import icons { Icon }
import widgets/toasts
import widgets/tooltips
import ./call_card { CallCard }
import ./controls { Controls }
import ./line_diagram { LineDiagram }
import ./recollection
import ./stage { Stage }

view Page() {
  <main class="light" on.keydown.escape={recollection.close()}>
    <Stage/>
    <Controls/>
    <div class="panel">
      <h1><Icon name={icons.phone}/>"Change Here for Mum"</h1>
      <CallCard/>
      <LineDiagram/>
    </div>
    <toasts.ToastList/>
    <tooltips.Tooltips/>
  </main>
}
