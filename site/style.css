@import "stet/look";

/* The blue of Quebec's flag. */
@palette { color: #1c4fa1; gray: warm }

:root { --font-heading: "Iowan Old Style", "Palatino Linotype", Charter, Georgia, serif; --font-size: 15px; --radius: 10px }

.brand, .wordmark { font-family: var(--font-heading); font-size: 1.25rem; color: var(--primary-text) }
.wordmark { display: flex; align-items: center; gap: .5rem; font-weight: 600 }
.back { display: flex; align-items: center; gap: .35rem; color: var(--primary-text) }
.list > li { align-items: center }
.list small { white-space: normal }
.list a:not(.button), td a { color: inherit; font-weight: 500; text-decoration-color: var(--border) }
@media print { .no-print { display: none } }

dialog.preview { width: 44rem }
.preview .stack > h3, .canceled, .started { margin-block: 0 }
.short-form { max-width: 28rem }
.fields { display: grid; grid-template-columns: repeat(auto-fit, minmax(8rem, 1fr)); gap: 1rem }
.weekdays { display: flex; flex-wrap: wrap; gap: .5rem .9rem; max-width: 22rem }

/* Each group has a color, which follows it from screen to screen. */
.tint-1 { --tint: light-dark(#1c5fc4, #82b1ff) }
.tint-2 { --tint: light-dark(#b4491f, #ffa47f) }
.tint-3 { --tint: light-dark(#13756b, #62d2c4) }
.tint-4 { --tint: light-dark(#7b43b8, #c9a2f7) }
.tint-5 { --tint: light-dark(#b02f6b, #fb98c3) }
.tint-6 { --tint: light-dark(#74690c, #dbcf68) }

.group-tag { display: inline-flex; align-items: baseline; gap: .4em; color: var(--tint); font-weight: 600; overflow-wrap: anywhere }
.group-tag::before { content: ""; flex: none; width: .6em; height: .6em; border-radius: 3px; background: currentColor }

.tinted, .tile { background: color-mix(in oklab, var(--tint) 7%, var(--card)); border-color: color-mix(in oklab, var(--tint) 25%, var(--card)) }

/* A card that's a link. */
.tile { color: inherit; text-decoration: none; --gap: .4rem }
.tile:hover { border-color: var(--tint) }
.tile h2 { color: var(--tint) }
.group-cards { display: grid; grid-template-columns: repeat(auto-fill, minmax(16rem, 1fr)); gap: 1rem }

.leaf { display: grid; flex: none; width: 3em; overflow: hidden; border: 1px solid var(--tint); border-radius: .5em; background: var(--card); text-align: center }
.leaf span { background: var(--tint); color: var(--card); font-size: .68em; font-weight: 700; letter-spacing: .06em; text-transform: uppercase }
.leaf b { font: 600 1.3em/1.5 var(--font-heading) }
.when { margin-inline-end: .4em }

/* Someone's lessons. */
.notice { display: flex; align-items: center; gap: .75rem }
.notice > * { margin-block: 0 }
.notice p { flex: 1 }
.next-lesson { display: flex; align-items: center; gap: 1.25rem }
.next-lesson .leaf { font-size: 1.45rem }
.next-lesson h2 { font-size: 1.5rem }
.lessons strong { margin-inline-end: .5rem }
main:has(.lessons) { max-width: 52rem }
.lesson { display: grid; gap: 2rem 3rem; align-items: start }
.lesson .card { --gap: .75rem }
@media (min-width: 52rem) { .lesson { grid-template-columns: 23rem 1fr } }
.released { border: 1px dashed var(--input); box-shadow: none }
@media (max-width: 30rem) { .lessons .leaf { display: none } }
.away .leaf { --tint: var(--muted-foreground); border-style: dashed }
.away .when { text-decoration: line-through }
.vacation .card { --gap: .5rem }

/* Signing in. */
.welcome { display: grid; grid-template-columns: repeat(auto-fit, minmax(min(20rem, 100%), 1fr)); gap: 2rem 4rem; align-items: center; align-content: center; max-width: 60rem; min-height: 100dvh; margin-inline: auto; padding: 1.5rem }
.welcome h1 { font-size: clamp(2rem, 5vw, 3.25rem); line-height: 1.1 }
.welcome .muted { font-size: 1.1rem }
.sign-in { width: 100%; max-width: 24rem; margin-inline: auto }
.signed-out { visibility: hidden }
.sign-in-again { width: 26rem; border: 0; background: none; box-shadow: none }
.sign-in-again[open] { display: grid; gap: 1rem }
.sign-in-again > .row { order: -1 }
.sign-in-again::backdrop { background: var(--background) }
fieldset[name=code] { display: contents }
