.pasted { max-height: 45dvh }
.piece { --gap: 0.5rem; padding-top: 1rem; border-top: 1px solid var(--border) }
.piece p { margin: 0 }
