section { container-type: inline-size }

.ranking { border: 0; background: none; font-size: 0.9rem; --row-background: var(--paper) }
.ranking :global(th), .ranking :global(td) { height: auto; padding: 0.2rem 0.4rem; background: none; white-space: nowrap }
.ranking :global(th) { color: var(--muted-foreground); font-size: 0.8rem; font-weight: 400 }

.part { display: flex; align-items: center; gap: 0.5rem }
.name { display: block; flex: 0 1 auto; height: auto; min-width: 0; min-height: 0; overflow-wrap: anywhere; white-space: normal; text-align: left }

.share { display: flex; align-items: center; gap: 0.4rem }
.share-worst { --fill: var(--worst) }
.share-likely { --fill: var(--likely) }
.figure { width: 3.1em; font-variant-numeric: tabular-nums; text-align: right }
.meter { flex: 1; min-width: 2.75rem; background: color-mix(in srgb, var(--rule) 55%, transparent) }
.meter span { display: block; height: 0.55rem; background: var(--fill); transition: width 0.25s }

@container (max-width: 28rem) {
  .ranking :global(th) { white-space: normal }
  .ranking :global(th), .ranking :global(td) { padding-inline: 0.3rem }
  .share { flex-direction: column; align-items: stretch; gap: 0 }
  .meter span { height: 0.3rem }
}
