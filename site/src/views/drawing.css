.drawing { display: block; width: 100%; direction: ltr; stroke-linejoin: round; user-select: none; }

.guide { fill: none; stroke: var(--muted-foreground); stroke-opacity: 0.5; stroke-dasharray: 3 4; }

.tube { stroke: color-mix(in srgb, var(--paint), black 45%); }
.tube[data-material="existing"] { --paint: light-dark(#b9bdb8, #737873); }
.tube[data-material="pipe"] { --paint: var(--pipe); }
.tube[data-material="fitting"] { --paint: var(--fitting); }

/* The fill goes over the stroke, which hides the seams between the parts of an elbow. */
.body { fill: var(--paint); stroke-width: 2; paint-order: stroke; }
.ends { fill: color-mix(in srgb, var(--paint), white 22%); }
.shine { fill: none; stroke: white; stroke-opacity: 0.3; }
