ol { padding: 0; list-style: none }
li {
  display: grid;
  grid-template-columns: minmax(0, 2fr) minmax(0, 3fr);
  align-items: center;
  gap: .25rem 1.5rem;
  margin: 0;
  padding: .5rem 1rem;
  overflow-wrap: anywhere;
}
.turn { border-top: 1px solid var(--border) }
.asking { outline: 1px dashed var(--muted-foreground); border-radius: var(--radius) }
small { display: block; color: var(--muted-foreground) }
.effect { display: grid; grid-template-columns: 6rem minmax(0, 1fr) 10.5rem; align-items: center; gap: 0 1rem; min-height: 1.75rem }
.range { text-align: end; font-variant-numeric: tabular-nums }

@media (max-width: 56rem) {
  li { grid-template-columns: minmax(0, 1fr); padding-inline: .5rem }
  .effect { grid-template-columns: 6rem minmax(0, 1fr) }
  .range { grid-column: 2; text-align: center; font-size: .8rem }
}
