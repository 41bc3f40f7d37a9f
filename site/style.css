@import "stet/look";

@palette { color: #1f5fbf; gray: cool }

:root {
  --radius: 6px;
  --font-size: 15px;
  --figures: ui-monospace, "SF Mono", "Cascadia Mono", "Liberation Mono", monospace;
  --desk: light-dark(#edf1f6, #0b111a);
  --paper: light-dark(#fff, #141c28);
  --rule: light-dark(#d8dfe9, #293547);
  --likely: light-dark(#1f5fbf, #5b9dff);
  --worst: light-dark(#3a475a, #b9c5d6);
  --good: light-dark(#0d7045, #5fd6a0);
  --caution: light-dark(#8f5400, #f4bd5c);
  --bad: light-dark(#bb2530, #ff8d8d);
}

html, body { background: var(--desk) }

/* The question before deleting has a title in it, which may be one long word. */
dialog h2 { overflow-wrap: anywhere }

.tone-waiting { --tone: var(--muted-foreground); --wash: light-dark(#f1f4f8, #1c2634) }
.tone-guaranteed { --tone: var(--good); --wash: light-dark(#dff6ea, #12302a) }
.tone-likely { --tone: var(--caution); --wash: light-dark(#fff3d4, #332a17) }
.tone-unreliable, .tone-impossible { --tone: var(--bad); --wash: light-dark(#fde8e8, #381d24) }

.panel {
  min-width: 0;
  padding: 1rem 1.25rem;
  border: 1px solid var(--rule);
  border-radius: 10px;
  background: var(--paper);
  outline: none;
  break-inside: avoid;
}

.panel > header {
  display: flex;
  flex-wrap: wrap;
  align-items: baseline;
  justify-content: space-between;
  gap: 0.25rem 1rem;
  margin-bottom: 0.75rem;
}

.panel > header h2 { margin: 0; font-size: 1.05rem }
.panel > header p { margin: 0; color: var(--muted-foreground); font-size: 0.85rem }

.tag {
  display: inline-grid;
  flex: none;
  place-items: center;
  width: 1.5rem;
  height: 1.5rem;
  border: 1px solid;
  border-radius: 50%;
  font: 600 0.72rem/1 var(--figures);
}

@media (max-width: 40rem) {
  .panel { padding: 0.85rem }
}

@media print {
  html, body { background: none }
}
