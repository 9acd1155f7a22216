// Sweep the Harbor, a game of charting rocks with a towed wire.
import widgets/dialog
import widgets/tooltips
import ./advice { AdviceLine }
import ./masthead { Masthead }
import ./panel { Panel }
import ./sheet { Sheet }

view Page() {
  <main class="desk">
    <Masthead/>
    <div class="table"><Sheet/></div>
    <AdviceLine/>
    <Panel/>
    <dialog.ConfirmDialog/>
    <tooltips.Tooltips/>
  </main>
}
