select { width: auto; max-width: 100%; font-size: 1.05rem; font-weight: 600 }

p { margin: 0 }
.now { margin: 0.5rem 0 1rem; color: var(--muted-foreground) }

.callout { font-size: 1.65rem; font-weight: 700; font-variant-numeric: tabular-nums; line-height: 1.1; word-spacing: 0.15em }

.equal { display: grid; justify-items: start; gap: 0.3rem; padding-top: 0.6rem; border-top: 1px solid var(--rule) }
.equal :global(p) { font-size: 0.9rem }

@media (max-width: 40rem) {
  .callout { font-size: 1.35rem }
}
