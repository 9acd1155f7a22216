@import "stet/look";

@palette { color: #e0a93b; gray: cool }

:root {
  color-scheme: dark;
  --font-heading: Georgia, "Times New Roman", serif;
  --background: light-dark(white, #0e2030);
  --card: light-dark(white, #13293c);
  --popover: light-dark(white, #13293c);
  --muted: light-dark(white, #0e2030);
  --secondary: light-dark(white, #183146);
  --input: light-dark(#666, #7f98ad);
  --border: light-dark(silver, #2a455c);
  --muted-foreground: light-dark(#444, #a5b8c8);
}

body { background: radial-gradient(circle at 35% 40%, #173349, #0b1825 75%) fixed }

h2 { font-family: var(--font-heading) }
dialog h2 { font-size: 1.4rem; font-weight: normal }

/* The table always has room for a chart that's 280px long. In a low window, the page scrolls. */
.desk {
  --least-height: 191px;
  display: grid;
  grid-template:
    "masthead panel" auto
    "table panel" minmax(var(--least-height), 1fr)
    "advice panel" auto
    / minmax(280px, 1fr) minmax(0, 19.5rem);
  gap: 0.6rem 1.25rem;
  height: 100dvh;
  padding: 1rem;
}

.table { grid-area: table; display: grid; place-items: center; container-type: size }

/* The proportions are those in src/picture/frame.stet. */
.sheet {
  position: relative;
  aspect-ratio: 2400 / 1632;
  width: min(100cqw, 100cqh * 2400 / 1632);
  border-radius: 4px;
  background: #f7f0dc;
  box-shadow: 0 12px 40px rgb(0 0 0 / 0.5);
}

.sheet canvas { position: absolute; inset: 0; width: 100%; height: 100%; border-radius: inherit }

#chart { cursor: crosshair; touch-action: none }

@media (prefers-reduced-motion: no-preference) {
  #seabed { animation: reveal 1.8s ease-in-out }
}

@keyframes reveal {
  from { clip-path: circle(0% at 85% 50%) }
  to { clip-path: circle(110% at 85% 50%) }
}

@media (orientation: landscape) and (max-height: 32rem) {
  .desk { gap: 0.25rem 0.5rem; padding: 0.25rem 0.5rem }
}

/* On a tall or narrow screen the controls go under the chart. The parts repeat this query.
   The chart leaves some of the window free, since a finger on it draws and doesn't scroll. */
@media (orientation: portrait), (width < 40rem) {
  .desk { display: flex; flex-direction: column; gap: 0.4rem; height: auto; padding: 0.4rem }
  .table { height: clamp(var(--least-height), 100svh - 5.5rem, 100vw * 1632 / 2400) }
}

/* On a tall screen the chart is turned. */
@media (orientation: portrait) {
  .desk:has(.notice) { --notice: 1.75rem }
  .desk:has(.load, .delivery) { --load: 1.75rem }
  .desk:has(.cap) { --cap: 1.5rem }
  .desk { --extra-rows: calc(var(--notice, 0rem) + var(--load, 0rem) + var(--cap, 0rem)) }
  .table { height: clamp(24rem, 100svh - 20.5rem - var(--extra-rows), 145vw) }
  .sheet { aspect-ratio: 1632 / 2400; width: min(100cqw, 100cqh * 1632 / 2400) }
}
