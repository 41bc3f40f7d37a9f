.caution { margin: 0; padding-left: 0.6rem; border-left: 3px solid var(--caution); font-size: 0.9rem; overflow-wrap: anywhere }
