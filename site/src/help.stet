// How to play, and the key to the chart's marks.
import widgets/dialog
import widgets/shortcuts
import ./keys
import ./rules/tow

var is_open = false

pub fn open() { @is_open = true }

pub view Help() {
  if @is_open {
    <dialog.Dialog aria-label="How to play" class="help" on.close={@is_open = false}>
      <h2 tabindex="-1" autofocus>"How to play"</h2>
      <Diagram/>
      <ol>
        <li>
          <b>"Sweep. "</b>
          "Set the wire’s depth, and drag or click to plot a tow. Both launches follow your line, or you can draw Red’s and Green’s courses yourself. Each square that the wire crosses completely is proved to that depth, and keeps its best."
        </li>
        <li>
          <b>"Read the snags. "</b>
          "A rock bends the wire into a V, and the sweep proves nothing beyond it. Some rocks stand alone. Others belong to a ledge between two headlands, which gets half a meter deeper with each square toward its one gap. That’s only a rough guide near land or a bank."
        </li>
        <li>
          <b>"Pilot. "</b>
          "Draw the ship’s route to her buoy. It’s certified only when every square under her hull is proved to her draft, so leave her stern room to swing."
        </li>
      </ol>
      <p>
        "Setting the wire burns {tow.setting_cost} L, and each launch burns 1 L a square. In a harbor, finish with a fifth of your fuel for two stars, or two fifths for three. A smaller ship berths on a bank, where you’ll need a shallower wire."
      </p>
      <p>
        <b>"Carrying on. "</b>
        "After a clean pass the wire stays down, and the chart shows where. Your next tow carries on, and saves the {tow.setting_cost} L, if it’s at the same depth and each launch starts within 3 squares of its own end of the wire. It proves only the squares that it crosses completely itself, so start a little way back. A snag hauls the wire in, and so does starting over."
      </p>
      <Charters/>
      <Legend/>
      <details>
        <summary>"Keyboard"</summary>
        <p>
          "On the chart, the arrow keys move a cursor, and Space adds a point there. Hold Shift for smaller steps."
        </p>
        <shortcuts.Sheet commands={keys.commands}/>
      </details>
      <button class="primary" on.click={@is_open = false}>"Back to the chart"</button>
    </dialog.Dialog>
  }
}

view Charters() {
  <p>
    <b>"Charters. "</b>
    "A charter, from the harbor list, asks how deep a ship you can bring in. The Load slider sets her draft, from 6 to 12 m, and moving it is free. Each ledge has two gaps, one deeper than the other, so the first way that you find may not be the best."
  </p>
  <p>
    "A charter’s limit is the deepest load that its seabed has a way for, and you’re told it once she’s in. Bring her in at the limit for three stars, a meter less for two, or any lighter for one. Fuel that’s left earns nothing. Starting over keeps the seabed, so after that two stars is the most."
  </p>
}

view Diagram() {
  <svg
    viewBox="0 0 480 150"
    role="img"
    aria-label="Two launches have towed a wire over proved squares, until it has caught on a rock and bent into a V."
  >
    for row in 0..5 {
      for column in 0..16 {
        is_proved = 1 <= row <= 3 and 1 <= column <= 9
        <rect class.proved={is_proved} x={30 * column} y={30 * row} width="30" height="30"/>
        if is_proved { <text x={30 * column + 15} y={30 * row + 19}>"7"</text> }
      }
    }
    <path class="red track" d="M 20 20 H 320 L 392 32"/>
    <path class="green track" d="M 20 130 H 320 L 392 118"/>
    <path class="wire" d="M 392 32 L 316 70 L 392 118"/>
    <path class="red launch" d="M 388 26 q 16 -4 30 6 q -14 10 -30 6 z"/>
    <path class="green launch" d="M 388 112 q 16 -4 30 6 q -14 10 -30 6 z"/>
    <circle cx="316" cy="70" r="10"/>
    <path class="cross" d="M 310 70 h 12 M 316 64 v 12"/>
    <text class="depth" x="316" y="53">"5.4"</text>
  </svg>
}

pub view Legend() {
  <ul class="legend" aria-label="Key to the chart">
    <li><span class="swatch deep" aria-hidden="true">"7"</span>"Proved deep enough"</li>
    <li><span class="swatch shallow" aria-hidden="true">"5"</span>"Proved, but too shallow"</li>
    <li><span class="swatch planned" aria-hidden="true"></span>"This tow would prove it"</li>
    <li><span class="swatch rock" aria-hidden="true">"+"</span>"A rock that you snagged"</li>
    <li>
      <span class="swatch sounding" aria-hidden="true">"9.4"</span>
      "Old sounding: a hint, not a proof"
    </li>
  </ul>
}
