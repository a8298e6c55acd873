h2 { flex: 1; }

ul { display: grid; grid-template-columns: minmax(0, 1fr); gap: 6px; margin: 0; padding: 0; list-style: none; }
li {
  display: flex;
  align-items: center;
  justify-content: space-between;
  margin: 0;
  padding-block: 4px;
  padding-inline: 10px 4px;
  border: 1px solid var(--border);
  border-radius: 10px;
}

.about { display: grid; gap: 1px; line-height: 1.3; overflow-wrap: anywhere; }
small { color: var(--muted-foreground); font-size: 0.78rem; }
.edit { flex: none; color: var(--muted-foreground); }

.printed-obstacles { gap: 2px; overflow-wrap: anywhere; }
.printed-obstacles p:first-child { font-weight: 600; }
