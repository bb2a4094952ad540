.pasted { max-height: 45dvh }
.piece { --gap: 0.5rem; padding-top: 1rem; border-top: 1px solid var(--border) }
.piece p { margin: 0 }

/* A refusal at the text's field says the same. */
form:has(> :global(.field-error)) .problem { display: none }
