.standing {
  --bar-height: 3.2rem;
  display: grid;
  grid-template-columns: minmax(0, 1fr) minmax(0, 2.4fr) minmax(0, 1fr);
  align-items: center;
  gap: 1.5rem;
  padding: 1.5rem 1.75rem;
}
.result { display: grid; justify-items: center; gap: .4rem; text-align: center }
h2, p { margin: 0 }
h2 { display: flex; align-items: center; gap: .5rem; font-size: 1.8rem; color: var(--method, inherit) }
.result p, .score span, .score small, .axis, dt { color: var(--muted-foreground) }

.score { display: grid; overflow-wrap: anywhere }
.score.new { text-align: end }
.score b, .score strong { color: var(--method) }
.score strong { font-size: 2.5rem; line-height: 1.15 }

.outcomes { grid-column: 1 / -1 }
.axis { display: grid; grid-template-columns: 1fr auto 1fr; font-size: .85rem }
.axis :last-child, dl > :last-child { text-align: end }
dl { display: flex; justify-content: space-between; margin: 0 }
dl > div { display: block }
dd { margin: 0; font-size: 1.25rem; font-weight: 650 }

@media (max-width: 44rem) {
  .standing { grid-template-columns: 1fr 1fr; padding: 1rem }
  .result { grid-column: 1 / -1; order: -1 }
  h2 { font-size: 1.4rem }
}
