.arrival { max-width: none }
.arrival .stack { align-content: start }
.openings { display: grid; gap: 0.4rem }
.openings label { display: flex; flex-wrap: wrap; gap: 0.25rem 0.75rem; align-items: center; width: auto; padding: 0.6rem 0.8rem; border: 1px solid var(--border); background: var(--card) }
.openings label:has(:checked) { border-color: var(--primary); box-shadow: 0 0 0 1px var(--primary) }
.price { margin-inline-start: auto }
