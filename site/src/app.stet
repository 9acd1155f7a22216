// Sweep the Harbor, a game of charting rocks with a towed wire.
import widgets/tooltips
import ./panel { Panel }
import ./sheet { Sheet }

view Page() {
  <main class="desk">
    <div class="table"><Sheet/></div>
    <Panel/>
    <tooltips.Tooltips/>
  </main>
}
