.offers { width: 58rem; max-width: calc(100vw - 1rem); background: var(--paper) }

header { display: flex; flex-wrap: wrap; align-items: center; justify-content: start; gap: 0.4rem 0.6rem; padding-right: 2.5rem }
header :global(h2) { flex: none; margin: 0 }
header button { position: absolute; top: 1rem; right: 1rem }

p { margin: 0 }

.options { display: grid; grid-template-columns: repeat(auto-fit, minmax(min(21rem, 100%), 1fr)); gap: 1rem; margin: 0 }

.option {
  --bell-height: 4rem;
  display: flex;
  flex-direction: column;
  gap: 0.6rem;
  padding: 1rem;
  border: 1px solid var(--rule);
  border-radius: 8px;
}

.option :global(footer) { display: flex; justify-content: start; margin-top: 0; padding-top: 0.3rem }

h3 { margin: 0; color: var(--muted-foreground); font-size: 0.9rem }

.refused { font-size: 1.3rem; font-weight: 700; line-height: 1.1 }

.promise {
  display: flex;
  align-items: center;
  gap: 0.5rem;
  padding: 0.4rem 0.6rem;
  border-radius: 5px;
  background: var(--wash);
  color: var(--tone);
  font-weight: 600;
}

.misfits { font-size: 0.9rem }

@media (max-width: 40rem) {
  .offers { padding: 0.9rem }
  .option { padding: 0.7rem }
}
