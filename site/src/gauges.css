.fuel p { display: flex; align-items: baseline; justify-content: space-between; margin: 0 }
.fuel p > span { display: inline-flex; align-items: center; gap: 0.4rem; color: var(--muted-foreground) }
.fuel strong { font: 1.5rem var(--font-heading) }

.tank {
  position: relative;
  height: 0.7rem;
  margin-top: 0.2rem;
  overflow: hidden;
  border-radius: 1rem;
  background: rgb(255 255 255 / 0.1);
}

.tank div { position: absolute; inset: 0 auto 0 0; transition: width 0.25s }
.left { background: #f0b840 }
.spending { background: repeating-linear-gradient(135deg, #f0b840 0 2px, transparent 2px 5px) }

.marks { position: relative; height: 1.1rem }
.fuel .marks span { position: absolute; translate: -50% 0; font-size: 0.7rem; color: #f0b840 }
.marks span::before { content: ""; position: absolute; inset: -0.7rem auto 100% 50%; border-left: 2px solid #0b1825 }
.fuel .marks .missed { color: #5d6c7a }

.log { display: flex; flex: 1; flex-direction: column; gap: 0.4rem; min-height: 6rem }
.log h2 { margin: 0; font-size: 1.05rem; font-weight: normal; font-style: italic }
.log p { margin: 0; font-size: 0.85rem }
.log ol { margin: 0; padding: 0; overflow-y: auto; list-style: none; font-size: 0.85rem }

.log li {
  display: grid;
  grid-template-columns: 2.8rem 1fr;
  margin: 0;
  padding: 0.35rem 0;
  border-top: 1px solid rgb(255 255 255 / 0.1);
}

.log b { grid-row: span 2; color: #7fcbe4 }
.log .snagged b { color: #ff9484 }
.log small { color: var(--muted-foreground) }
