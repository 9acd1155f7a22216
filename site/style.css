@import "stet/look";

@palette { color: #e0a93b; gray: cool }

:root {
  color-scheme: dark;
  --font-heading: Georgia, "Times New Roman", serif;
  --background: #0e2030;
  --card: #13293c;
  --popover: #13293c;
  --muted: #0e2030;
  --secondary: #223d54;
  --border: #2a455c;
  --muted-foreground: #a5b8c8;
}

body { background: radial-gradient(circle at 35% 40%, #173349, #0b1825 75%) fixed }

.desk {
  display: grid;
  grid-template: "masthead panel" auto "table panel" minmax(0, 1fr) "advice panel" auto / minmax(0, 1fr) 19.5rem;
  gap: 0.6rem 1.25rem;
  height: 100dvh;
  padding: 1rem;
}

.table { grid-area: table; display: grid; place-items: center; container-type: size }

/* The proportions are those in src/picture/frame.stet. */
.sheet {
  position: relative;
  aspect-ratio: 2400 / 1632;
  width: min(100cqw, 100cqh * 2400 / 1632);
  border-radius: 4px;
  background: #f7f0dc;
  box-shadow: 0 12px 40px rgb(0 0 0 / 0.5);
}

.sheet canvas { position: absolute; inset: 0; width: 100%; height: 100%; border-radius: inherit }

#chart { cursor: crosshair; touch-action: none }

@media (prefers-reduced-motion: no-preference) {
  #seabed { animation: reveal 1.8s ease-in-out }
}

@keyframes reveal {
  from { clip-path: circle(0% at 85% 50%) }
  to { clip-path: circle(110% at 85% 50%) }
}
