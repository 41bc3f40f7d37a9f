.app { max-width: 92rem; margin: 0 auto; padding: 0 1.25rem 2rem }

.top { display: flex; flex-wrap: wrap; align-items: center; gap: 0.5rem 1rem; padding: 0.8rem 0 }

h1 {
  display: flex;
  align-items: center;
  gap: 0.5rem;
  margin: 0;
  color: var(--primary-text);
  font-size: 1.25rem;
  white-space: nowrap;
}

.title, .printed-title { flex: 1 1 12rem; width: 0; font-size: 1.05rem; font-weight: 600 }
.title:not(:hover, :focus) { border-color: transparent; background: none; box-shadow: none }
.printed-title { display: none; margin: 0; overflow-wrap: anywhere }

main { display: grid; grid-template-columns: minmax(0, 5fr) minmax(0, 3fr); gap: 1rem }
.side { display: flex; flex-direction: column; gap: 1rem }

/* The answer stays in sight beside a long chain. */
.answers { position: sticky; top: 1rem; align-self: start }

@media print, (max-width: 76rem) {
  .app { max-width: 52rem }
  main { grid-template-columns: minmax(0, 1fr) }
  .side { display: contents }
  .answers > :global(.result) { order: -1 }
}

@media (max-width: 40rem) {
  .app { padding-inline: 0.6rem }
  .top { justify-content: space-between; gap: 0.25rem }
  .title { flex-basis: 100%; order: 1 }
  h1 { font-size: 1.05rem }
}

@media print {
  .app { padding: 0; print-color-adjust: exact }
  .title { display: none }
  .printed-title { display: block }
}
