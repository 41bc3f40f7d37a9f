/* Its offers come and go as a number is typed, so its top stays put and the field with it. */
@media screen {
  dialog.share-dialog { width: 66rem; margin-top: 1rem; max-height: calc(100dvh - 2rem) }
}

.nothing-shared { margin: 1rem 0 0 }

.settings { display: flex; flex-wrap: wrap; gap: 0.5rem 1rem; margin: 0.75rem 0 1rem }
.settings label { margin: 0 }
.finest { flex: 0 0 7.5rem }
.adjusted { flex: 1 1 9rem; grid-template-columns: minmax(0, 1fr); min-width: 0; max-width: 22rem }
select { width: 100%; height: 2.1rem; min-height: 0; padding-block: 0 }

.advice { margin: 0; color: var(--bad) }

.changes { container-type: inline-size; border: 0; background: none; font-size: 0.9rem; --row-background: var(--paper) }
.changes :global(th), .changes :global(td) { height: auto; padding: 0.2rem 0.3rem; background: none }
.changes :global(th) { color: var(--muted-foreground); font-size: 0.8rem; font-weight: 400 }

/* A long name wraps, and leaves the figures their room. */
.changes :global(table) { table-layout: fixed }
.changes :global(th:nth-child(2)) { width: 10.6rem }
.changes :global(th:nth-child(3)) { width: 7.6rem }

.part { display: flex; align-items: center; gap: 0.5rem }
.name { min-width: 0; overflow-wrap: anywhere; white-space: normal }
.now, .offered { font-variant-numeric: tabular-nums; white-space: normal }
.offered { font-weight: 600 }
.offered.stays { color: var(--muted-foreground); font-weight: 400 }

/* On a phone, a name has a line to itself, above its figures. */
@container (max-width: 26rem) {
  .changes :global(table), .changes :global(thead), .changes :global(tbody) { display: block }
  .changes :global(tr) { display: grid; grid-template-columns: 4fr 3fr; column-gap: 0.5rem; padding: 0.25rem 0; border-bottom: 1px solid var(--rule) }
  .changes :global(th), .changes :global(td) { padding: 0.05rem 0; border: 0; box-shadow: none }
  .changes :global(tr > th:nth-child(n)) { width: auto }
  .changes :global(tr > :first-child) { grid-column: 1 / -1 }
}

/* On the smallest phones, the chart's figures need all the width there is. */
@media (max-width: 22rem) {
  dialog.share-dialog { max-width: 100vw; padding-inline: 0.5rem }
}
