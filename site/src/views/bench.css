.bench { padding: 0 }
.bench :global([role=tablist]) { gap: 0; margin: 0; border: 0 }
.bench :global([role=tab]) { flex: 1; justify-content: center; min-height: 2.75rem }
.bench :global([role=tab][aria-selected=true]) { font-weight: 700 }
.bench :global([role=tabpanel]) { margin: 0; padding: 0 }
.bench :global(.over-limit) { margin: 0; border-radius: 0 }

footer { display: grid; gap: .5rem; padding: .8rem 1rem }
.cost { margin: 0; font-family: var(--font-heading); font-size: 1.2rem; line-height: 1.3 }
