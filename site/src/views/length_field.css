.length { position: relative }
.length span { position: absolute; top: 50%; left: 0.5rem; color: var(--muted-foreground); translate: 0 -50%; pointer-events: none }
.length input { width: 100%; min-width: 0; height: 2.1rem; min-height: 0; padding: 0 0.5rem; font-family: var(--figures); text-align: right }
.length.blank input { border-style: dashed; border-color: var(--caution) }
