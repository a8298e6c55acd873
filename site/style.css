@import "stet/look";

@palette { color: #17795a; gray: warm }

:root {
  --radius: 10px;
  --bench: light-dark(#f3f0e8, #141513);
  --sheet: light-dark(#fffefb, #1e201d);
  --pipe: light-dark(#4fb98c, #46ad82);
  --fitting: light-dark(#1b7355, #237f5f);
  --across: light-dark(#b4530a, #f5ab52);
  --along: light-dark(#1f5fbf, #86b8ff);
  --refused: light-dark(#b3261e, #ff9c92);
}

body { background: var(--bench); }

.page { max-width: 1500px; margin-inline: auto; padding: 16px 20px 32px; }

.workbench { display: grid; grid-template-columns: 22rem minmax(0, 1fr); gap: 14px; align-items: start; }
.inputs, .results { display: grid; grid-template-columns: minmax(0, 1fr); gap: 14px; }
.answer, .pair { display: grid; grid-template-columns: repeat(2, minmax(0, 1fr)); gap: 14px; }
.corner { grid-column: 1 / -1; }

.panel {
  display: flex;
  flex-direction: column;
  gap: 10px;
  min-width: 0;
  margin: 0;
  padding: 16px;
  border: 1px solid var(--border);
  border-radius: 14px;
  background: var(--sheet);
}
.panel > header { display: flex; flex-wrap: wrap; align-items: center; justify-content: space-between; gap: 8px; }
/* An obstacle's name may be one long word. */
.moved, .verdict, .notice { overflow-wrap: anywhere; }
.panel h2 { font-size: 1.05rem; }
.panel :is(h2, p) { margin: 0; }
.sums { --background: var(--sheet); }
.hint { color: var(--muted-foreground); font-size: 0.85rem; line-height: 1.4; }
/* This brings buttons level with the field beside them, below its label. */
.level-with-field { margin-top: 1.5rem; }
.notice { align-items: center; padding: 48px 24px; font-size: 1.05rem; text-align: center; }
.notice p { max-width: 32rem; }
.notice svg { width: 2.5rem; height: 2.5rem; color: var(--muted-foreground); }

/* The drawings are on squared paper. */
.sheet {
  --rule: color-mix(in srgb, var(--foreground) 4%, transparent);
  background-image: linear-gradient(var(--rule) 1px, transparent 0), linear-gradient(90deg, var(--rule) 1px, transparent 0);
  background-size: 20px 20px;
}

@media screen and (min-width: 1200px) {
  .answer { grid-template-columns: minmax(0, 1fr) 24rem; }
  .corner { grid-area: span 2 / 1; }
}
@media screen and (max-width: 1050px) {
  .answer, .pair { grid-template-columns: minmax(0, 1fr); }
}
@media screen and (max-width: 800px) {
  .page { padding: 12px 10px 24px; }
  .workbench { grid-template-columns: minmax(0, 1fr); }

  /* On a phone, the cuts come straight after all that she enters for the job, and then the drawing. */
  .inputs, .results, .answer { display: contents; }
  .measurements, .obstacles, .cut-list, .notice { order: -2; }
  .corner { order: -1; }
}

@media screen {
  .paper-only { display: none; }
}
@media print {
  .screen-only { display: none !important; }
  body { background: none; }
  .page { padding: 0; print-color-adjust: exact; }
  .workbench, .results { display: block; }
  .results > * + * { margin-top: 14px; }
  .panel { break-inside: avoid; }
  .sheet { background: none; }

  /* This leaves room for the cuts and the turn on the first sheet. */
  .corner .drawing { max-height: 400px !important; }
  .answer:has(.alert) .corner .drawing { max-height: 280px !important; }
}
