.old_wins { color: var(--old) }
.new_wins { color: var(--new) }
.stats { margin-bottom: 1.5rem }

@media (max-width: 44rem) {
  .stats { grid-template-columns: repeat(3, 1fr); gap: .5rem 1rem }
  .stats dd { font-size: 1.2rem }
}
