.fields { display: grid; grid-template-columns: repeat(auto-fit, minmax(7rem, 1fr)); gap: 12px; }

svg { display: block; width: 100%; max-width: 22rem; margin-inline: auto; }
path { fill: none; stroke: currentColor; stroke-linejoin: round; stroke-width: 1.5; }
circle, text { fill: currentColor; }
text { font-size: 13px; font-weight: 700; text-anchor: middle; }

.fitting { stroke: var(--fitting); stroke-width: 58; }
.bore { stroke: var(--bench); stroke-width: 28; }
.empty-socket { stroke: var(--bench); stroke-width: 40; }
.pipe { stroke: var(--pipe); stroke-width: 40; }
.center-line { stroke-dasharray: 10 3 2 3; stroke-width: 1; }
.socket { color: var(--across); }
.mouth { color: var(--along); }
