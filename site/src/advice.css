.advice {
  position: relative;
  grid-area: advice;
  height: 3.6rem;
  margin: 0;
  padding: 0.3rem 0.9rem;
  overflow-y: auto;
  align-content: center;
  border-radius: var(--radius);
  background: var(--card);
  line-height: 1.35;
}

strong { color: #f7f0dc }
span { color: var(--muted-foreground) }
.tone-good strong { color: #7fdca4 }
.tone-warning strong { color: #ffa595 }
