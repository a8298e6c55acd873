.offcut { display: grid; grid-template-columns: minmax(8.5rem, 1fr) auto; align-items: center; gap: 4px 10px; }

/* The choice is beside the field, and a problem runs below both. It may name an obstacle. */
.offcut :global(.number-field) { display: contents; }
.offcut :global(:is(label, small)) { grid-column: 1 / -1; overflow-wrap: anywhere; }
.offcut :global(.segmented) { grid-area: 2 / 2; }
.offcut :global(.segmented button) { flex: auto; height: auto; padding-inline: 7px; font-size: 0.8rem; white-space: normal; }
