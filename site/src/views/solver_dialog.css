.solver { width: 58rem; max-width: calc(100vw - 1rem); background: var(--paper) }

header { display: flex; flex-wrap: wrap; align-items: center; justify-content: start; gap: 0.4rem 0.6rem; padding-right: 2.5rem }
header h2 { flex: none; margin: 0 }
header select { width: auto; max-width: 100%; font-size: 1.05rem; font-weight: 600 }
header button { position: absolute; top: 1rem; right: 1rem }

p { margin: 0 }
.now { margin: 0.5rem 0 1rem; color: var(--muted-foreground) }

.options { display: grid; grid-template-columns: repeat(auto-fit, minmax(min(21rem, 100%), 1fr)); gap: 1rem; margin: 0 }

.option {
  --bell-height: 4rem;
  display: flex;
  flex-direction: column;
  gap: 0.6rem;
  padding: 1rem;
  border: 1px solid var(--rule);
  border-radius: 8px;
}

h3 { margin: 0; color: var(--muted-foreground); font-size: 0.9rem }

.callout { font-size: 1.65rem; font-weight: 700; font-variant-numeric: tabular-nums; line-height: 1.1; word-spacing: 0.15em }
.callout.refused { font-size: 1.3rem; word-spacing: 0 }

.promise {
  display: flex;
  align-items: center;
  gap: 0.5rem;
  padding: 0.4rem 0.6rem;
  border-radius: 5px;
  background: var(--wash);
  color: var(--tone);
  font-weight: 600;
}

.misfits { font-size: 0.9rem }
.caution { padding-left: 0.6rem; border-left: 3px solid var(--caution); font-size: 0.9rem }

.option footer { display: flex; justify-content: start; margin-top: 0; padding-top: 0.3rem }

.equal { display: grid; justify-items: start; gap: 0.3rem; padding-top: 0.6rem; border-top: 1px solid var(--rule) }
.equal p { font-size: 0.9rem }

@media (max-width: 40rem) {
  .solver { padding: 0.9rem }
  .option { padding: 0.7rem }
  .callout { font-size: 1.35rem }
}
