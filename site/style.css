@import "stet/look";

@palette { color: #17795a; gray: warm }

:root {
  --radius: 10px;
  --bench: light-dark(#f3f0e8, #141513);
  --sheet: light-dark(#fffefb, #1e201d);
  --pipe: light-dark(#4fb98c, #46ad82);
  --fitting: light-dark(#1b7355, #237f5f);
  --across: light-dark(#b4530a, #f5ab52);
  --refused: light-dark(#b3261e, #ff9c92);
}

body { background: var(--bench); }

.page { max-width: 1500px; margin-inline: auto; padding: 16px 20px 32px; }

.masthead { display: flex; flex-wrap: wrap; align-items: center; gap: 12px; margin-bottom: 16px; }
.masthead hgroup { flex: 1 1 14rem; }
.masthead h1 { font-size: 1.5rem; letter-spacing: -0.01em; }

.workbench { display: grid; grid-template-columns: 22rem minmax(0, 1fr); gap: 14px; align-items: start; }
.inputs, .results { display: grid; grid-template-columns: minmax(0, 1fr); gap: 14px; }

.panel {
  display: flex;
  flex-direction: column;
  gap: 10px;
  min-width: 0;
  margin: 0;
  padding: 16px;
  border: 1px solid var(--border);
  border-radius: 14px;
  background: var(--sheet);
}
.panel h2 { font-size: 1.05rem; }
.panel :is(h2, p) { margin: 0; }
.hint { color: var(--muted-foreground); font-size: 0.85rem; line-height: 1.4; }
.notice { padding: 24px; font-size: 1.05rem; }

@media screen and (max-width: 800px) {
  .page { padding: 12px 10px 24px; }
  .workbench { grid-template-columns: minmax(0, 1fr); }
}
