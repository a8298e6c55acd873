header { display: flex; flex-wrap: wrap; align-items: center; gap: 12px; margin-bottom: 16px; }
hgroup { flex: 1 1 14rem; }
h1 { margin: 0; font-size: 1.5rem; line-height: 1.2; }
hgroup p { margin: 0; }

button { border: 1px solid var(--border); background: var(--sheet); }
