header { display: flex; grid-area: masthead; align-items: center; gap: 0.25rem; min-width: 0 }

h1 {
  margin: 0 0.5rem 0 0;
  color: #f7f0dc;
  font-size: 1.55rem;
  font-weight: normal;
  letter-spacing: 0.02em;
  white-space: nowrap;
}

.harbor { flex: 0 1 auto; min-width: 0; margin-inline-end: auto; color: #f0b840; font: italic 1.15rem var(--font-heading) }
.harbor span { overflow: hidden; padding-inline-end: 2px; text-overflow: ellipsis }

/* The lists scroll by themselves, so that Close stays in reach. */
.choices { max-height: calc(100dvh - 9.5rem); margin: 0 -0.4rem 0.75rem; padding: 0 0.4rem; overflow-y: auto; border-bottom: 1px solid var(--border) }

.harbors ul { display: grid; gap: 0.4rem; margin: 0.75rem 0; padding: 0; list-style: none }
.harbors li { margin: 0 }

.harbors li button {
  display: grid;
  grid-template-columns: 1fr auto;
  gap: 0.1rem 1rem;
  width: 100%;
  padding: 0.5rem 0.75rem;
  border: 1px solid var(--border);
  border-radius: var(--radius);
  text-align: start;
}

.harbors li button:hover { background: rgb(255 255 255 / 0.06) }
.harbors li [aria-current="true"] { border-color: #f0b840 }
.harbors b { font: 1.15rem var(--font-heading) }
.harbors small { grid-column: span 2; color: var(--muted-foreground) }
.stars { color: #f0b840; letter-spacing: 0.1em }
