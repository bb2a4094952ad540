.book { font: 1.2rem/1.65 var(--font-book); overflow-wrap: anywhere }
.title-page { display: grid; gap: 0.5rem; padding-block: 3rem 4rem; text-align: center }
.title-page h2 { margin-bottom: 1rem; font-size: clamp(2rem, 6vw, 3rem); font-weight: 400 }
.title-page p { letter-spacing: 0.12em; text-transform: uppercase }
.title-page small { font-size: 1rem; font-style: italic }

.chapter { padding-block: 3rem }
.chapter h3 { margin-bottom: 1.75rem; font: italic 1.75rem var(--font-book); text-align: center }
.chapter p { margin: 0 }
.chapter p + p { text-indent: 1.6em }
.chapter h3 + p:dir(ltr)::first-letter { initial-letter: 2; margin-inline-end: 0.4rem; color: var(--primary-text) }
.left-out { display: block; margin-top: 1.5rem; font: 0.85rem var(--font-sans); text-align: center }

@media screen {
  .book {
    width: 100%;
    max-width: 46rem;
    margin-inline: auto;
    padding: 2rem clamp(1.25rem, 7vw, 5rem);
    background: var(--card);
    box-shadow: 0 1px 3px #0002, 0 12px 40px #0001;
  }

  .chapter { border-top: 1px solid var(--border) }
}

@media print {
  .book { font-size: 12pt }
  .title-page { padding-top: 7cm }
  .chapter { break-before: page }
}
