.fields { display: grid; grid-template-columns: 1fr 1fr; gap: 12px; align-items: start; }
.whole-row { grid-column: 1 / -1; }

/* The margin brings the buttons level with the field beside them, below its label. */
.segmented { display: flex; width: 100%; margin-top: 1.5rem; }
.segmented button { flex: 1; }

.sides { display: grid; gap: 4px; }
.sides small { color: var(--refused); font-size: 0.78rem; line-height: 1.3; }
.sides small:empty { display: none; }
