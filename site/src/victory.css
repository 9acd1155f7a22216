.victory {
  display: grid;
  gap: 0.4rem;
  padding: 1rem;
  border: 5px double #1d3245;
  border-radius: var(--radius);
  background: #f7f0dc;
  color: #1d3245;
  text-align: center;
  animation: arrive 0.5s ease-out;
}

h2, p { margin: 0; color: inherit }
h2 { font-size: 1.7rem; font-weight: normal }
.stars { color: #c98a12; font-size: 2.2rem; line-height: 1; letter-spacing: 0.1em }
.delivery { font-weight: 600 }
button { margin-top: 0.5rem }

@keyframes arrive { from { opacity: 0; scale: 0.92 } }
