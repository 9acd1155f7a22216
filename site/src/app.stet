// Sweep the Harbor, a game of charting rocks with a towed wire.
import widgets/dialog
import widgets/tooltips
import ./advice { AdviceLine }
import ./help
import ./keys
import ./masthead { Masthead }
import ./panel { Panel }
import ./sheet { Sheet }

view Page() {
  <main class="desk" on.keydown={keys.hear(event)}>
    <Masthead/>
    <div class="table"><Sheet/></div>
    <AdviceLine/>
    <Panel/>
    <help.Help/>
    <dialog.ConfirmDialog/>
    <tooltips.Tooltips/>
  </main>
}
