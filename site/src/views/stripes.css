/* Shade that misses the panels costs nothing, so it's drawn softly. */
.bare { opacity: .6 }

/* The colors are solid, so that a darker stripe hides a lighter one and doesn't add to it. */
.stripe { fill: none; stroke: color-mix(in srgb, var(--shadow) var(--depth), #fffcf2); stroke-width: 1; stroke-linecap: round }
.shade-light { --depth: 36% }
.shade-medium { --depth: 66% }
.shade-deep { --depth: 94% }
