[data-stage=printable] { --stage: light-dark(#3f7d54, #6fbf8a) }
[data-stage=with_relatives] { --stage: light-dark(#7fa6d1, #5f88b8) }
[data-stage=with_client] { --stage: light-dark(#e2b558, #c99c42) }
[data-stage=needs_change] { --stage: light-dark(#b8432f, #e07a66) }

.stage { display: inline-flex; align-items: center; gap: 0.45rem }
.stage::before { content: ""; flex: none; width: 0.65rem; height: 0.65rem; border-radius: 3px; background: var(--stage) }

.strip { display: flex; height: 0.6rem; border-radius: 3px; overflow: hidden; background: var(--muted) }
.strip span { flex: 1; background: var(--stage) }
.strip span + span { border-inline-start: 2px solid var(--background) }
.strip.crowded span { border: 0 }
