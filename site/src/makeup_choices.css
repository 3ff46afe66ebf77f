.timeline { display: grid; gap: 1rem; margin: .5rem 0 0 .4rem; padding: 0; border-inline-start: 2px solid var(--border); list-style: none }
.timeline > li { position: relative; margin: 0; padding-inline-start: 1.25rem }
.limit::before, .choice::before { content: ""; position: absolute; inset-inline-start: -7px; top: calc(50% - 6px); width: 12px; height: 12px; border-radius: 50%; background: var(--tint, var(--muted-foreground)) }
.limit small { display: block; color: var(--muted-foreground) }
.choice > .card { padding: 1rem; gap: 1rem }
.choice > .card > div { flex: 1 1 10rem }
.choice p { margin: .15rem 0 }
.free-chairs, .shuts-out { display: flex; align-items: center; gap: .35rem; font-weight: 500 }
.no-choice p { padding: 1.25rem; border: 1px dashed var(--input); border-radius: var(--radius); color: var(--muted-foreground) }
