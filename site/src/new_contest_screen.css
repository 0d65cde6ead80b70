form { max-width: none }
.columns { --gap: 1.25rem }
textarea { max-height: none }
.method-card textarea { field-sizing: fixed; height: 17.5rem; line-height: 1.75; white-space: pre; overflow: auto; text-overflow: clip }
.progress { white-space: normal; align-items: baseline }
.help { max-width: none; margin-top: .75rem }
.preview { margin-top: 1rem }

@media (max-width: 44rem) { .method-card { min-width: 100% } }
