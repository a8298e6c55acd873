ul { display: grid; gap: 6px; margin: 0; padding: 0; list-style: none; }

li { position: relative; margin: 0; border: 1px solid var(--border); border-radius: 10px; }
li.rejected { border-style: dashed; }
li.chosen {
  border-color: var(--primary);
  background: color-mix(in srgb, var(--primary) 9%, transparent);
  box-shadow: 0 0 0 1px var(--primary);
}

.choice { display: flex; justify-content: start; align-items: center; gap: 10px; width: 100%; padding: 8px 10px; border-radius: 9px; }

/* A rejected elbow can't be pressed, but its reason still has to be easy to read. */
.choice:disabled { opacity: 1; color: inherit; }
.edit { position: absolute; inset-block-start: 4px; inset-inline-end: 4px; color: var(--muted-foreground); }

.about { display: grid; gap: 1px; line-height: 1.3; }
small { color: var(--muted-foreground); font-size: 0.78rem; }
.verdict { color: var(--primary-text); font-size: 0.82rem; }
.rejected .verdict { color: var(--refused); }

svg { flex: none; width: 40px; height: 40px; fill: none; stroke: var(--primary); stroke-linejoin: round; }
.rejected svg { stroke: var(--muted-foreground); opacity: 0.55; }
