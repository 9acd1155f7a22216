.advice {
  position: relative;
  grid-area: advice;
  height: 3.6rem;
  margin: 0;
  padding: 0.3rem 0.9rem;
  overflow-y: auto;
  align-content: center;
  border-radius: var(--radius);
  background: var(--card);
  line-height: 1.35;
}

strong { color: #f7f0dc }
span { color: var(--muted-foreground) }
.tone-good strong { color: #7fdca4 }
.tone-warning strong { color: #ffa595 }

@media (max-width: 50rem), (max-height: 32rem) {
  .advice { padding: 0.1rem 0.6rem; font-size: 0.8rem; line-height: 1.3 }
}

/* The longest advice needs a fourth line here. It's under the chart, so that doesn't move. */
@media (width < 24rem) {
  .advice { height: auto; min-height: 3.6rem }
}
