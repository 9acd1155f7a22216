.panel { display: flex; flex-direction: column; gap: 0.9rem; min-height: 0 }

.controls {
  display: grid;
  gap: 0.75rem;
  padding: 0.85rem;
  border: 1px solid var(--border);
  border-radius: var(--radius);
  background: var(--card);
}

.pens { display: flex; width: 100% }
.pens button { flex: 1 }
.pens button::before { content: ""; width: 0.7em; height: 0.7em; border-radius: 50% }
.pen-middle::before { background: linear-gradient(#ee5a4b 50%, #38b86e 50%) }
.pen-red::before { background: #ee5a4b }
.pen-green::before { background: #38b86e }

.slider { grid-template-columns: 3.4rem 1fr 4.6rem; align-items: center; gap: 0.4rem }
.slider input { min-width: 0 }
.slider output { text-align: end; font-variant-numeric: tabular-nums; white-space: nowrap }
.slider:has(:disabled) { opacity: 0.45 }

.actions { display: flex; gap: 0.5rem }
.go { flex: 1; font-weight: 600; font-variant-numeric: tabular-nums }
