@import "stet/look";

@palette { color: #6b3a5b; gray: warm }

:root {
  --font-size: 16px;
  --font-book: "Iowan Old Style", "Palatino Linotype", Palatino, Charter, Georgia, "Liberation Serif", serif;
  --font-heading: var(--font-book);
  --background: light-dark(#faf7f2, #191614);
}

h1 { font-size: 2.1rem; font-weight: 500; letter-spacing: -0.01em }
h2 { font-family: var(--font-book); font-size: 1.5rem; font-weight: 500 }
h1, h2, h3 { overflow-wrap: anywhere }
article :where(p, h2) { margin-block: 0 }
article { scroll-margin-top: 4.5rem }  /* to clear the bar along the top */
form.card { max-width: none }
main.flow { max-width: 76rem }
main.flow.narrow { max-width: 46rem }

/* The look pulls a refusal up to cross a form's gap, which is wider than this one. */
.field { gap: 0.35rem }
.field > .field-error { margin-block: 0 }

/* A tag field's refusal is put inside its box, where it needs a line to itself. */
[role=combobox] ~ .field-error { flex-basis: 100%; padding-inline: 0.5rem; overflow-wrap: anywhere }

.eyebrow {
  color: var(--muted-foreground);
  font-size: 0.78rem;
  font-weight: 600;
  letter-spacing: 0.08em;
  text-transform: uppercase;
}

/* A passage's words, wherever they appear. */
.wording { font: 1.2rem/1.6 var(--font-book); white-space: pre-line; overflow-wrap: anywhere }

/* Each line runs in the direction of its first letter. Unsaved writing is listed in a dd. */
.wording, .unsaved dd { unicode-bidi: plaintext }

/* What someone would like changed. */
.note {
  margin: 0.3rem 0;
  padding: 0.5rem 0.7rem;
  border: 0;
  border-radius: var(--radius);
  background: light-dark(#fbf0e6, #33271f);
  color: var(--foreground);
  white-space: pre-line;
  overflow-wrap: anywhere;
}

/* An address is never cut short, and on a phone it has a line to itself. */
td.address { flex-basis: 100%; order: 1; white-space: normal; overflow-wrap: anywhere }

/* On a phone the table pulls in each action's sides, which would lay one button over the next. */
td > .icon + .icon { margin-inline-start: 0.5rem }

/* This has to outrank an element's own display, whichever style sheet gives it. */
@media print { .screen-only { display: none !important } }
@page { margin: 2.5cm }

.dead-end { max-width: 36rem; margin: 4rem auto; padding-inline: 1.25rem; text-align: center }

.sign-in { width: 100%; max-width: 24rem; margin-inline: auto }
.signed-out { visibility: hidden }
.sign-in-again { width: 26rem; border: 0; background: none; box-shadow: none }
.sign-in-again[open] { display: grid; gap: 1rem }
.sign-in-again > .row { order: -1 }
.sign-in-again::backdrop { background: var(--background) }
fieldset[name=code] { display: contents }
