.editor { container-type: inline-size }

.fields {
  display: grid;
  flex: 1;
  grid-template-columns: minmax(0, 1fr) 5.6rem 6.1rem 5.1rem 5.1rem 2.3rem 5.7rem;
  align-items: center;
  gap: 0 0.4rem;
  min-width: 0;
}

.headings { padding-left: 2.45rem; color: var(--muted-foreground); font-size: 0.8rem }
.headings .number { padding-right: 0.55rem; text-align: right }

.empty { padding: 1.5rem 0 0 }

.rows { gap: 0; min-height: 0 }
.rows > :global(li) { padding: 0.2rem 0; border: 0; background: var(--paper); box-shadow: none }

.name input { width: 100%; min-width: 0; height: 2.1rem; min-height: 0; padding: 0 0.5rem }

.name { display: flex; align-items: center; gap: 0.5rem }

button.direction { height: 2.1rem; justify-content: start }
button.direction.opens { color: var(--primary-text); background: color-mix(in srgb, var(--primary) 10%, var(--paper)) }

.fixed { display: flex; align-items: center; justify-content: center; gap: 0.4rem; align-self: stretch; font-weight: 400 }
.fixed input { margin: 0 }
.fixed span { display: none }

.actions { display: flex; align-items: center; justify-content: end; gap: 0.2rem }

.solve { height: 2.1rem; color: var(--primary-text) }

/* It ends under the numbers, so that the second half of a double click can't remove the next row. */
.limits { display: flex; grid-column: 1 / 6; flex-wrap: wrap; align-items: center; justify-content: end; gap: 0.3rem 0.75rem; margin: 0.3rem 0 }
.limits span { color: var(--muted-foreground); font-family: var(--figures); overflow-wrap: anywhere }
.limits button { max-width: 100%; height: auto; min-height: 2.1rem; white-space: normal }
/* The caution never shares the button's line, where it would push that under other columns. */
.own-line { display: flex; justify-content: inherit; width: 100% }

.advice { grid-column: 1 / -1; flex-basis: 100%; margin: 0.2rem 0; color: var(--bad); font-size: 0.85rem; text-align: right }

footer {
  display: flex;
  flex-wrap: wrap;
  align-items: center;
  justify-content: space-between;
  gap: 0.6rem 0.5rem;
  margin-top: 0.6rem;
  padding-top: 0.75rem;
  border-top: 1px solid var(--rule);
}

.share-tolerance { margin-right: auto; color: var(--primary-text) }

.required { display: flex; align-items: center; gap: 0.5rem; font-weight: 600; white-space: nowrap }
.required :global(.length) { flex: 0 1 5.75rem; font-weight: 400 }
.required :global(input) { max-width: 5.75rem }

.reminder {
  position: sticky;
  top: 0.4rem;
  z-index: 2;
  display: none;
  margin: 0 0 0.5rem;
  padding: 0.4rem;
  border: 1px solid;
  border-radius: 6px;
  background: var(--wash);
  color: var(--tone);
  font-weight: 600;
  text-align: center;
  pointer-events: none;
}

@media screen and (max-width: 76rem) {
  .reminder { display: block }
}

@media print {
  .actions, .limits button, .own-line, footer > button { display: none }
  .fields { grid-template-columns: minmax(0, 1fr) 5.6rem 6.1rem 5.1rem 5.1rem 2.3rem }
}

@container (max-width: 42rem) {
  @media screen {
    .headings { display: none }
    .rows > :global(li) { padding: 0.6rem 0 }
    .fields { grid-template-columns: repeat(3, minmax(0, 1fr)); row-gap: 0.35rem }
    .name { grid-area: 1 / 1 / 2 / 4 }
    .fields :global(.length) { grid-row: 2 }
    .required { flex-wrap: wrap }
    .required > span:first-child { flex-basis: 100% }
    button.direction { grid-area: 3 / 1 }
    .fixed { grid-area: 3 / 2 }
    .fixed span { display: inline }
    .actions { grid-area: 3 / 3 }
    .limits { grid-column: 1 / -1; flex-direction: column; align-items: start; justify-content: start }
    .limits button { min-height: 2.75rem }
  }
}

/* On the smallest phones, the mark has no room between the buttons. */
@container (max-width: 19rem) {
  @media screen {
    .name { grid-column: 1 / 3 }
    .fixed { grid-area: 1 / 3 }
    button.direction { grid-column: 1 / 3; justify-self: start }
  }
}
