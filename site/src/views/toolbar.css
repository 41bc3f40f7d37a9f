.toolbar { display: flex; align-items: center; gap: 0.25rem }
.opener { border: 1px solid var(--rule); background: var(--paper) }

/* What tells two long titles apart is often at their ends. */
.stack-up { padding-block: 0.25rem; overflow-wrap: anywhere; white-space: normal }
.stack-up::after { flex: none }

@media (max-width: 40rem) {
  .toolbar { gap: 0 }
}

@media print {
  .toolbar { display: none }
}
