/* A message takes a whole row, below its field, and the field's neighbor stays where it is. */
.fields { grid-auto-flow: dense }
.fields > :is(.problem, .note) { grid-column: 1 / -1; margin: 0; font-size: .8rem; line-height: 1.3 }
.problem strong { white-space: nowrap }

.input:has([aria-invalid=true]) { border-color: var(--destructive); outline-color: var(--destructive) }
