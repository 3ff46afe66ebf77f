.board { display: grid; grid-auto-flow: column; grid-auto-columns: minmax(0, 1fr); gap: .75rem }
.day { display: grid; align-content: start; gap: .75rem }
.day h2 { padding-bottom: .4rem; border-bottom: 2px solid var(--border); color: var(--muted-foreground); font: 600 .9rem var(--font-sans) }
.day h2[aria-current] { border-color: var(--primary); color: var(--primary-text) }
.closed { margin: 0; padding: .9rem; border: 1px dashed var(--input); border-radius: var(--radius); background: var(--muted); overflow-wrap: anywhere }
.closed b { display: block }
.tile { padding: .9rem }
.tile h3 { font-size: 1.2rem }

.chairs { display: flex; flex-wrap: wrap; gap: 4px; margin-top: .25rem }
.chair { display: inline-block; width: 15px; height: 16px; border: 1.5px solid var(--tint); border-radius: 7px 7px 2px 2px }
.chair.regular { background: var(--tint) }
.chair.visitor { background: repeating-linear-gradient(135deg, var(--tint) 0 2px, transparent 2px 4px) }
.chair.free { border-style: dashed }
.legend { display: flex; gap: 1.25rem; font-size: .85rem; --tint: var(--muted-foreground) }
.legend span { display: flex; align-items: center; gap: .4rem }

@media (max-width: 48rem) {
  .board { grid-auto-flow: row; gap: 1.25rem }
  .day.idle { display: none }
}
