.margin { padding-inline-start: 1.25rem; border-inline-start: 4px double var(--red-rule); scroll-margin-top: 4rem }
.margin header { display: flex; gap: 1rem; align-items: baseline; justify-content: space-between; margin-bottom: 0.75rem }
.margin ol { display: grid; gap: 1.1rem; margin: 0; padding: 0; list-style: none }
.margin li { position: relative; padding-inline-start: 2.1rem; break-inside: avoid }
.margin .moved { position: absolute; inset-block-start: 0; inset-inline-end: 0; font-size: 0.92rem; line-height: 1.4 }
.note-number { position: absolute; inset-inline-start: 0; min-width: 1.5rem; border: 1px solid; border-radius: 1rem; color: var(--red-ink); font-size: 0.8rem; line-height: 1.4rem; text-align: center }
.note { color: var(--blue-ink); font-size: 0.97rem; font-style: italic; font-weight: 400; line-height: 1.35; overflow-wrap: anywhere }
.note p { margin: 0 }
.note strong { display: block; padding-inline-end: 4.5rem }
.note del { color: var(--muted-foreground); text-decoration-color: var(--red-ink) }
.note small { font-size: 0.85rem; font-style: normal; color: var(--muted-foreground) }

/* A picked night's notes stay beside it, however far down the page it is. */
.margin.for-one-night { position: sticky; top: 4.5rem; align-self: start }
