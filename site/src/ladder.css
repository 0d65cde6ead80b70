.ladder {
  --rung-height: 3.4rem;
  display: grid;
  grid-template: "old lines new" / minmax(0, 1fr) clamp(1.5rem, 9vw, 9rem) minmax(0, 1fr);
  align-items: end;
}
.ranking.old { grid-area: old }
.ranking.new { grid-area: new }
h3 { padding-bottom: .4rem; margin-bottom: .4rem; border-bottom: 3px solid var(--method); color: var(--method) }
ol { margin: 0; padding: 0; list-style: none; display: grid; grid: auto-flow var(--rung-height) / minmax(0, 1fr) }

li {
  display: flex;
  align-items: center;
  gap: .7rem;
  margin: 2px 0;
  padding-inline: .6rem .8rem;
  border: 1px solid var(--border);
  border-radius: var(--radius);
  background: var(--card);
}
li.suitable { background: color-mix(in srgb, var(--suitable) 9%, var(--card)) }
li.unsuitable { background: var(--muted); color: var(--muted-foreground) }
li.on-offer { border-color: var(--foreground); box-shadow: inset 0 0 0 1px var(--foreground) }
li.hovered { border-color: var(--foreground) }

.place { flex: none; width: 1.3rem; text-align: center; font-weight: 650; color: var(--method) }
.ad { flex: 1; min-width: 0; line-height: 1.3 }
.title, small { display: block; overflow: hidden; text-overflow: ellipsis; white-space: nowrap }
.title { font-weight: 550 }
small { color: var(--muted-foreground) }
.points { flex: none; display: flex; align-items: center; gap: .2rem; font-size: .85rem; color: var(--muted-foreground) }
.suitable .points { color: var(--suitable); font-weight: 650 }

.ladder > svg { grid-area: lines; width: 100%; height: calc(10 * var(--rung-height)) }
path { fill: none; stroke: var(--muted-foreground); stroke-width: 1.5; opacity: .55; vector-effect: non-scaling-stroke }
path.suitable { stroke: var(--suitable); stroke-width: 2; opacity: 1 }
path.unsuitable { stroke-dasharray: 3 4 }
path.on-offer, path.hovered { stroke: var(--foreground); stroke-width: 2.5; opacity: 1 }

/* A phone wraps each ad in full. All the rows are as tall as the tallest, so that the lines meet them. */
@media (max-width: 44rem) {
  .ladder { --rung-height: 1fr; grid-template-areas: "old . new" "old lines new"; align-items: stretch }
  .ladder > svg { height: 100% }
  .ranking { display: grid; grid-template-rows: subgrid }
  li { flex-wrap: wrap; place-content: start space-between; gap: 0; padding: .3rem .5rem; font-size: .8rem }
  .place { width: auto }
  .ad { order: 1; flex-basis: 100% }
  .title, small { white-space: normal; overflow-wrap: anywhere }
}
