.old_wins { color: var(--old) }
.new_wins { color: var(--new) }
.badge.old_wins, .badge.new_wins { background: color-mix(in srgb, currentColor 12%, transparent) }
.badge.open { background: none; box-shadow: inset 0 0 0 1px var(--border) }
.range { min-width: 10rem; padding-block: .25rem; text-align: center }
.stats { margin-bottom: 1.5rem }

@media (max-width: 44rem) {
  .stats { grid-template-columns: repeat(3, 1fr); gap: .5rem 1rem }
  .stats dd { font-size: 1.2rem }
}
