.method {
  display: grid;
  grid-template-columns: repeat(auto-fit, minmax(13rem, 1fr));
  gap: 1rem 2rem;
  padding: 1.25rem 1.25rem 0;
  font-size: 0.85rem;
  break-inside: avoid;
}

h2 { margin: 0 0 0.2rem; font-size: inherit }
p { margin: 0; color: var(--muted-foreground) }
