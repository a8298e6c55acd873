.reading { display: grid; grid-template-columns: 8.5rem minmax(0, 1fr); align-items: center; gap: 16px; }
.turn { font-weight: 600; }
.turn b { display: block; width: fit-content; color: var(--across); font-size: 2rem; line-height: 1.15; }

.tape { padding-top: 10px; border-top: 1px solid var(--border); }
.mark { font-size: 0.875rem; line-height: 1.35; }
.mark b { white-space: nowrap; }

.dial { width: 100%; }
.face { fill: var(--bench); stroke: var(--border); }
.tick { stroke: var(--muted-foreground); }
.swept { fill: var(--across); fill-opacity: 0.25; stroke: var(--across); }
.ghost-arm { fill: none; stroke: var(--muted-foreground); stroke-dasharray: 3 3; }
.pointer { stroke: var(--across); stroke-width: 2.5; }
.arm rect, .hub { fill: var(--fitting); stroke: var(--sheet); }
.bore { fill: var(--sheet); stroke: var(--pipe); stroke-width: 4; }
