.toolbar { display: flex; align-items: center; gap: 0.25rem }
.opener { border: 1px solid var(--rule); background: var(--paper) }

@media (max-width: 40rem) {
  .toolbar { gap: 0 }
}

@media print {
  .toolbar { display: none }
}
