.sizes { flex-basis: 100%; text-align: end; }

ol { display: grid; gap: 6px; margin: 0; padding: 0; list-style: none; }
li { display: grid; grid-template-columns: auto minmax(0, 1fr) minmax(7rem, auto); align-items: center; gap: 0 10px; margin: 0; }

.piece-number {
  display: grid;
  place-items: center;
  width: 1.6rem;
  height: 1.6rem;
  border-radius: 50%;
  background: var(--foreground);
  color: var(--sheet);
  font-size: 0.85rem;
  font-weight: 700;
}
.name { display: grid; gap: 3px; font-size: 0.875rem; }
.length { color: var(--muted-foreground); text-align: end; white-space: nowrap; }
.length b { color: var(--foreground); font-size: 2rem; line-height: 1.2; font-variant-numeric: tabular-nums; }

.bar { width: 100%; height: 9px; fill: var(--pipe); }
.bar:dir(rtl) { transform: scaleX(-1); }
.socket { fill: var(--fitting); }

/* A slide takes the mark away, so its room is kept, or the slider would jump from under her finger. */
.offcut-mark { grid-column: 2 / -1; justify-self: start; height: 1.25rem; font-weight: 600; }
@media screen {
  ol:not(:has(.offcut-mark)) { padding-bottom: 1.25rem; }
}

.total { text-align: end; }

.moved { color: var(--across); font-size: 0.875rem; font-weight: 600; }
.moved:empty { display: none; }
