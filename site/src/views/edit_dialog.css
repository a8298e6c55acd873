/* An obstacle's name may be one long word. */
h2 { overflow-wrap: anywhere; }
.remove { margin-inline-end: auto; color: var(--refused); }
