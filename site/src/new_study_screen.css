form { max-width: 48rem }
.guide { margin-top: 1rem }
.guide p { margin: 0; max-width: none }
.guide dl { display: grid; grid-template-columns: max-content 1fr; align-items: baseline; gap: .35rem 1.5rem; margin: 0 }
.guide dt { font-weight: 600; color: inherit }
.guide dt small { font-weight: 400 }
.guide dd { margin: 0 }
.alert { margin: 0; max-width: none; overflow-wrap: anywhere }

@media (max-width: 44rem) {
  .guide dl { grid-template-columns: 1fr; gap: 0 }
  .guide dd { margin-bottom: .5rem }
}
