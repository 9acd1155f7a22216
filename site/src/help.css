.help { width: 38rem; max-width: calc(100vw - 1.5rem) }
.help h2 { outline: none }
.help > * { margin: 0 0 0.8rem }
.help ol { padding-inline-start: 1.2rem }
.help ol li { margin-bottom: 0.4rem }
.help b { color: #f0b840 }

svg { display: block; width: 100%; border-radius: 4px }
rect { fill: #edf1e6; stroke: #d3dbd6 }
rect.proved { fill: #84cfe0 }
text { fill: #35677f; font: 600 12px system-ui, sans-serif; text-anchor: middle }
text.depth { fill: #a8281c; font-size: 14px }
circle { fill: #ffd9cf; stroke: #1d3245; stroke-width: 1.5; stroke-dasharray: 1.5 2 }
.red { color: #cf3b2e }
.green { color: #1f8a4c }
.track { fill: none; stroke: currentColor; stroke-width: 2; stroke-dasharray: 4 4 }
.launch { fill: currentColor; stroke: #1d3245; stroke-width: 1.5 }
.wire { fill: none; stroke: #1d3245; stroke-width: 2.5 }
.cross { stroke: #cf3b2e; stroke-width: 3 }

.legend {
  display: grid;
  grid-template-columns: repeat(auto-fit, minmax(14rem, 1fr));
  gap: 0.25rem 1rem;
  margin-top: 0;
  padding: 0;
  color: var(--muted-foreground);
  font-size: 0.8rem;
  list-style: none;
}

.legend li { display: flex; align-items: center; gap: 0.5rem; margin: 0 }

.swatch {
  display: grid;
  place-items: center;
  width: 1.3rem;
  height: 1.3rem;
  color: #2c5870;
  font-size: 0.7rem;
  font-weight: 600;
  line-height: 1;
}

.deep { background: #84cfe0 }
.shallow { background: #c8d5d3 }
.planned { background: #f5d899 }
.rock { border-radius: 50%; background: #ffd9cf; color: #cf3b2e; font-size: 1.1rem }
.sounding { background: #edf1e6; font: italic 0.7rem var(--font-heading) }
