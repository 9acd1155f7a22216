// Sweep the Harbor, a game of charting rocks with a towed wire.
import ./sheet { Sheet }

view Page() {
  <main class="desk">
    <Sheet/>
  </main>
}
