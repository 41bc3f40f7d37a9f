.result { display: grid; align-content: start; gap: 0.9rem; padding-top: 0; overflow: hidden }

.verdict {
  display: grid;
  grid-template-columns: auto 1fr;
  align-content: start;
  gap: 0.15rem 0.7rem;
  min-height: 6.6rem;
  margin: 0 -1.25rem;
  padding: 1rem 1.25rem;
  background: var(--wash);
  transition: background 0.2s;
}

.verdict > :global(svg) { width: 1.7rem; height: 1.7rem; color: var(--tone) }
.verdict h2 { margin: 0; color: var(--tone); font-size: 1.35rem; line-height: 1.7rem }
.verdict p { grid-column: 2; margin: 0; overflow-wrap: anywhere }

/* This is about as tall as the chart and figures, so the page stays put as a field is retyped. */
.placeholder { display: grid; place-items: center; min-height: 19.4rem; margin: 0; color: var(--muted-foreground); text-align: center }

.figures { display: grid; grid-template-columns: 1fr 1fr; gap: 0.7rem 1rem; margin: 0 }
.figures dt { color: var(--muted-foreground); font-size: 0.8rem }
.figures dd { margin: 0; font-size: 1.1rem; font-weight: 600; font-variant-numeric: tabular-nums }
.figures dd + dd { color: var(--good); font-size: 0.85rem; font-weight: 400 }
.figures dd.out { color: var(--bad) }

@media (max-width: 40rem) {
  .verdict { margin: 0 -0.85rem; padding: 0.85rem }
  .verdict h2 { font-size: 1.15rem }
  .figures dd:first-of-type { font-size: 1rem }
}
