.gap { justify-content: center; margin-block: -0.6rem }
.gap > * { color: var(--muted-foreground) }
