.drawing { display: block; width: 100%; direction: ltr; stroke-linejoin: round; user-select: none; }

.guide { fill: none; stroke: var(--muted-foreground); stroke-opacity: 0.5; stroke-dasharray: 3 4; }

.tube { stroke: color-mix(in srgb, var(--paint), black 45%); }
.tube[data-material="existing"] { --paint: light-dark(#b9bdb8, #737873); }
.tube[data-material="pipe"] { --paint: var(--pipe); }
.tube[data-material="fitting"] { --paint: var(--fitting); }

/* The fill goes over the stroke, which hides the seams between the parts of an elbow. */
.body { fill: var(--paint); stroke-width: 2; paint-order: stroke; }
.ends { fill: color-mix(in srgb, var(--paint), white 22%); }
.shine { fill: none; stroke: white; stroke-opacity: 0.3; }

[data-ink] { color: var(--foreground); }
[data-ink="across"] { color: var(--across); }
[data-ink="along"] { color: var(--along); }
[data-ink="obstacle"] { color: light-dark(#7a3f9d, #d3a6f0); }
[data-ink="obstacle"][data-hue="1"] { color: light-dark(#6f6400, #d8cc62); }
[data-ink="obstacle"][data-hue="2"] { color: light-dark(#b02a63, #f79cc0); }
[data-ink="obstacle"][data-hue="3"] { color: light-dark(#4d5a66, #b4c2cf); }

.block { fill: currentColor; fill-opacity: 0.07; }
.wall { fill-opacity: 0.16; stroke: currentColor; stroke-width: 1.5; }

.arrow { fill: none; stroke: currentColor; stroke-width: 1.5; }
.triangle { fill: none; stroke: currentColor; }
.triangle polygon { fill: currentColor; fill-opacity: 0.16; stroke-width: 2; }

.leader { fill: currentColor; stroke: currentColor; }
.tag rect { fill: var(--sheet); stroke: currentColor; }
.tag text {
  fill: currentColor;
  font-size: 12.5px;
  font-weight: 700;
  text-anchor: middle;
  dominant-baseline: central;
  unicode-bidi: plaintext;
}
.tag[data-ink="ruler"] rect { stroke: var(--border); }
.tag[data-ink="piece"] rect { fill: currentColor; }
.tag[data-ink="piece"] text { fill: var(--sheet); }
