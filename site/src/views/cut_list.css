.sizes { flex-basis: 100%; text-align: end; }

ol { display: grid; gap: 6px; margin: 0; padding: 0; list-style: none; }
li { display: grid; grid-template-columns: auto minmax(0, 1fr) minmax(7rem, auto); align-items: center; gap: 0 10px; margin: 0; }

.piece-number {
  display: grid;
  place-items: center;
  width: 1.6rem;
  height: 1.6rem;
  border-radius: 50%;
  background: var(--foreground);
  color: var(--sheet);
  font-size: 0.85rem;
  font-weight: 700;
}
.name { display: grid; gap: 3px; font-size: 0.875rem; }
.length { color: var(--muted-foreground); text-align: end; white-space: nowrap; }
.length b { color: var(--foreground); font-size: 2rem; line-height: 1.2; font-variant-numeric: tabular-nums; }

.bar { width: 100%; height: 9px; fill: var(--pipe); }
.bar:dir(rtl) { transform: scaleX(-1); }
.socket { fill: var(--fitting); }

/* A slide takes the mark away, so its room is kept, or the slider would jump from under her finger. */
.offcut-mark { grid-column: 2 / -1; justify-self: start; height: 1.25rem; font-weight: 600; }
@media screen {
  ol:not(:has(.offcut-mark)) { padding-bottom: 1.25rem; }
}

.total { text-align: end; }

.slider { display: grid; grid-template-columns: 1fr auto; align-items: center; padding-top: 6px; border-top: 1px solid var(--border); }
.slider label { font-size: 0.875rem; }
.slider input { position: relative; grid-area: 2 / 1 / 3 / -1; width: 100%; }
.slider .hint { grid-column: 1 / -1; }
.slider .hint:empty { display: none; }

/* The middle of the thumb stops half a thumb short of each end. */
.blocked { grid-area: 2 / 1 / 3 / -1; justify-self: center; width: calc(100% - 16px); height: 14px; overflow: visible; }
.blocked rect { fill: var(--refused); fill-opacity: 0.35; stroke: var(--refused); vector-effect: non-scaling-stroke; }

.moved { color: var(--across); font-size: 0.875rem; font-weight: 600; }
.moved:empty { display: none; }
