.judging { display: grid; gap: 1.5rem; width: 100%; max-width: 40rem; margin-inline: auto; overflow-wrap: anywhere }
h1, h2, h3, p, .row { margin: 0 }
.search { display: grid; justify-items: center; gap: .6rem; text-align: center }
h1 { display: flex; align-items: center; gap: .7rem; padding: .65rem 1.4rem; border-radius: 2rem; background: var(--muted); font-size: 1.25rem }

.ad { display: grid; align-content: start; gap: .7rem; min-height: 12rem; padding: 1.75rem; box-shadow: 0 6px 24px #0000000f }
/* The longest title fits on a phone either way up, clear of the header and the toasts. */
.ad h2 { font-size: clamp(1.15rem, 6vmin, 1.55rem); scroll-margin-block: 4rem 15rem }
.ad span { display: flex; align-items: center; gap: .35rem; margin-inline-end: .5rem }
.ad p { font-size: 1.05rem; line-height: 1.6 }
#subject { outline: none }

.verdict { display: grid; grid-template-columns: 1fr 1fr; gap: .75rem; text-align: center }
.verdict > :not(.choice) { grid-column: 1 / -1 }
.verdict button { width: 100%; height: 2.9rem; font-size: 1rem }
.verdict .choice { height: 4rem; gap: .6rem }
.choice.suitable { color: var(--suitable) }
.choice.unsuitable { color: var(--unsuitable) }
.choice[aria-pressed=true] { background: color-mix(in srgb, currentColor 12%, var(--card)); box-shadow: inset 0 0 0 2px currentColor }

.moved-on { display: flex; align-items: center; justify-content: space-between; gap: 1rem }
.moved-on button { flex: none }
.leave { justify-self: center }

/* Two ads can look alike, so each one slides in to show that it's new. */
@media (prefers-reduced-motion: no-preference) { .ad { animation: arrive .2s ease-out } }
@keyframes arrive { from { translate: 1.5rem 0 } }
