@import "stet/look";

@palette { color: #e0a93b; gray: cool }

:root {
  color-scheme: dark;
  --font-heading: Georgia, "Times New Roman", serif;
  --background: light-dark(white, #0e2030);
  --card: light-dark(white, #13293c);
  --popover: light-dark(white, #13293c);
  --muted: light-dark(white, #0e2030);
  --secondary: light-dark(white, #183146);
  --input: light-dark(#666, #7f98ad);
  --border: light-dark(silver, #2a455c);
  --muted-foreground: light-dark(#444, #a5b8c8);
}

body { background: radial-gradient(circle at 35% 40%, #173349, #0b1825 75%) fixed }

h2 { font-family: var(--font-heading) }
dialog h2 { font-size: 1.4rem; font-weight: normal }

/* The table always has room for a chart that's 280px long. In a low window, the page scrolls. */
.desk {
  /* The height of a chart that's 280px wide, rounded up. */
  --least-height: 191px;

  /* When the controls are under the chart, it gets the height that these rows leave. Each height
     takes in the gaps between the rows, and was measured in a window of 390 by 800.

     If you add a row to the panel that's shown above the chart or among the controls, add its
     height here. If it only shows at times, add it to --extra-rows instead. A row that comes after
     the controls needs neither. src/layout.tests fails if the main button is pushed off a phone. */
  --rows-above-chart: 5rem; /* The masthead and the fuel gauge. */
  --rows-below-chart: 15.5rem; /* The advice, and the controls down to the main button. */
  --extra-rows: calc(var(--notice-row, 0rem) + var(--load-row, 0rem) + var(--cap-row, 0rem));

  display: grid;
  grid-template:
    "masthead panel" auto
    "table panel" minmax(var(--least-height), 1fr)
    "advice panel" auto
    / minmax(280px, 1fr) minmax(0, 19.5rem);
  gap: 0.6rem 1.25rem;
  height: 100dvh;
  padding: 1rem;
}

/* The notice of a damaged save. */
.desk:has(.notice) { --notice-row: 1.75rem }

/* A charter's Load slider, or the line of its result that takes its place. */
.desk:has(.load, .delivery) { --load-row: 1.75rem }

/* The line that says that a charter was started over. */
.desk:has(.cap) { --cap-row: 1.5rem }

.table { grid-area: table; display: grid; place-items: center; container-type: size }

/* The proportions are those in src/picture/frame.stet. */
.sheet {
  position: relative;
  aspect-ratio: 2400 / 1632;
  width: min(100cqw, 100cqh * 2400 / 1632);
  border-radius: 4px;
  background: #f7f0dc;
  box-shadow: 0 12px 40px rgb(0 0 0 / 0.5);
}

.sheet canvas { position: absolute; inset: 0; width: 100%; height: 100%; border-radius: inherit }

#chart { cursor: crosshair; touch-action: none }

@media (prefers-reduced-motion: no-preference) {
  #seabed { animation: reveal 1.8s ease-in-out }
}

@keyframes reveal {
  from { clip-path: circle(0% at 85% 50%) }
  to { clip-path: circle(110% at 85% 50%) }
}

/* Every query on the window's size is below, for all of the parts. The parts' own sheets come after
   this one, so a selector for one of them names a parent too, in order to outrank its rules.
   src/layout.tests has a list of sizes to try, which should follow any change to these. */

/* The masthead has no room for its full title, or for the words on the help button. */
@media (max-width: 66rem) {
  .desk > header { gap: 0 }
  .desk > header h1 { width: min-content; margin: 0; font-size: 0.85rem; line-height: 1.1; white-space: normal; min-width: 4.2rem }
  .desk > header .harbor { padding-inline: 0.4rem; font-size: 1rem }
  .desk > header .help-words { display: none }
}

/* The advice has a fixed height, so in a small window its type is smaller. */
@media (max-width: 50rem), (max-height: 32rem) {
  .desk > .advice { padding: 0.1rem 0.6rem; font-size: 0.8rem; line-height: 1.3 }
}

/* The longest advice needs a fourth line here. It's under the chart, so that doesn't move. */
@media (width < 24rem) {
  .desk > .advice { height: auto; min-height: 3.6rem }
}

/* The chart's key gives up its room to the log. The help still has it. */
@media (max-height: 44rem) {
  .panel .key { display: none }
}

/* A phone on its side gives the margins to the chart. */
@media (orientation: landscape) and (max-height: 32rem) {
  .desk { gap: 0.25rem 0.5rem; padding: 0.25rem 0.5rem }
}

/* On a tall screen, or one too narrow for the chart and the panel side by side, it's all one
   column. The panel's rows join the desk's, and `order` puts some of them above the chart. */
@media (orientation: portrait), (width < 40rem) {
  .desk { display: flex; flex-direction: column; gap: 0.4rem; height: auto; padding: 0.4rem }
  .desk > .panel { display: contents }
  .desk > header { order: -2; padding-inline-start: 0.3rem }
  .panel .notice, .panel > .cap, .panel .fuel { order: -1 }
  .panel .fleet, .panel .log, .panel .key { order: 1 }

  /* The chart ends half a rem above the window's edge, and is never all that's in the window, since
     a finger on it draws and doesn't scroll. */
  .table { height: clamp(var(--least-height), 100svh - var(--rows-above-chart) - 0.5rem, 100vw * 1632 / 2400) }

  .panel .notice { padding: 0.1rem 0.5rem; font-size: 0.8rem }
  .panel > .cap { padding: 0 0.3rem; font-size: 0.8rem }

  .panel .fuel { display: grid; grid-template-columns: auto 1fr; column-gap: 0.75rem; padding: 0 0.3rem }
  .panel .fuel p:first-child { grid-row: span 2; gap: 0.5rem }
  .panel .fuel strong { font-size: 1.15rem }
  .panel .marks { height: 0.9rem }
  .panel .tank:last-child { grid-row: span 2; align-self: center; margin: 0 }
  .panel .log { padding: 0.4rem }

  .panel .controls { padding: 0 0.6rem 0.6rem }
  .panel .job { grid-template-columns: 1fr 1fr; gap: 0.4rem 1rem; padding-top: 0.4rem }
  .panel .pens, .panel .actions, .panel .certificate { grid-column: span 2 }
  .panel .slider { grid-template-columns: auto 1fr; gap: 0; font-size: 0.8rem }
  .panel .slider input { grid-area: 2 / 1 / auto / span 2; height: 1.5rem; min-height: 0 }
  .panel .load { grid-template-columns: auto 1fr 2.2rem; gap: 0.6rem; padding: 0.25rem 0 0 }
  .panel .load input { grid-area: auto }
  .panel .certificate { min-height: 5rem; padding: 0.4rem 0.75rem }
}

/* On a tall screen the chart is turned, and leaves room for every row down to the main button. At
   24rem it stops shrinking, and the page scrolls. At 145vw it's about as wide as the window. */
@media (orientation: portrait) {
  .table { height: clamp(24rem, 100svh - var(--rows-above-chart) - var(--rows-below-chart) - var(--extra-rows), 145vw) }
  .sheet { aspect-ratio: 1632 / 2400; width: min(100cqw, 100cqh * 1632 / 2400) }
}
