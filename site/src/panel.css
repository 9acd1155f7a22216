/* style.css has this panel's rules for small windows, and says what to change for a new row. */
.panel { grid-area: panel; display: flex; flex-direction: column; gap: 0.9rem; min-height: 0; overflow-y: auto }

.controls {
  padding: 0.25rem 0.85rem 0.85rem;
  border: 1px solid var(--border);
  border-radius: var(--radius);
  background: var(--card);
}

.controls :global([role="tab"]) { flex: 1; justify-content: center }
.job { display: grid; gap: 0.6rem; margin: 0; padding: 0.75rem 0 0 }

.cap { margin: 0; color: #f0b840; line-height: 1.35 }

.fleet { display: flex; flex-wrap: wrap; gap: 0.4rem }

.fleet button {
  display: grid;
  flex: 1;
  gap: 0;
  padding: 0.35rem 0.4rem;
  border: 1px solid var(--border);
  border-radius: var(--radius);
  text-align: center;
}

.fleet [aria-pressed="true"] { border-color: #f0b840; background: rgb(240 184 64 / 0.1) }
.fleet i { font: italic 1.05rem var(--font-heading); white-space: nowrap }
.fleet small { color: var(--muted-foreground) }

.certificate {
  display: flex;
  align-items: center;
  gap: 0.75rem;
  min-height: 6.9rem;
  margin: 0;
  padding: 0.75rem;
  border: 1px dashed #5d7488;
  border-radius: var(--radius);
}

.certificate :global(svg) { flex: none; width: 2.2rem; height: 2.2rem; color: #8ea3b5 }
.certificate strong { display: block; font: 1.2rem var(--font-heading) }
.certificate small + small { display: block; font-weight: 600 }
.certificate.signed { border: 4px double #1f6b41; background: #f7f0dc; color: #1d3245 }
.certificate.signed :global(svg) { color: #1f8a4c }

.pens { display: flex; width: 100% }
.pens button { flex: 1 }
.pens button::before { content: ""; width: 0.7em; height: 0.7em; border-radius: 50% }
.pen-middle::before { background: linear-gradient(#ee5a4b 50%, #38b86e 50%) }
.pen-red::before { background: #ee5a4b }
.pen-green::before { background: #38b86e }

.slider { display: grid; grid-template-columns: 3.2rem 1fr 4.4rem; align-items: center; gap: 0.4rem }
.slider > * { grid-column: auto; min-width: 0; margin: 0 }
.slider output { text-align: end; font-variant-numeric: tabular-nums; white-space: nowrap }
.load { padding: 0.5rem 0 0.2rem }
.slider:has(:disabled) { opacity: 0.45 }

.actions { display: flex; gap: 0.5rem }
.go { flex: 1; font-weight: 600; font-variant-numeric: tabular-nums }
