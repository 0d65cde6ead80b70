.old_wins { color: var(--old) }
.new_wins { color: var(--new) }
.badge.old_wins, .badge.new_wins { background: color-mix(in srgb, currentColor 12%, transparent) }
.badge.open { background: none; box-shadow: inset 0 0 0 1px var(--border) }
.range { min-width: 10rem; padding-block: .25rem; text-align: center }
