.year { display: flex; flex-wrap: wrap; gap: 0.25rem 0.75rem; align-items: center; justify-content: center }
.turner { display: flex; gap: 0.15rem; align-items: center }
.months { display: grid; flex: 1 1 40rem; gap: 0.15rem; grid-template-columns: repeat(12, minmax(0, 1fr)) }
.months button { display: flex; flex-direction: column; gap: 0.2rem; align-items: stretch; justify-content: start; padding: 0.3rem 0.4rem; border: 1px solid transparent; text-align: center }
.months button:hover { background: var(--card) }
.months button[aria-pressed=true] { border-color: var(--red-rule); background: var(--card) }
.days { display: grid; gap: 1px; grid-template-columns: repeat(7, 1fr) }
.days span { aspect-ratio: 1 }
.today { z-index: 1; outline: 2px solid var(--red-ink) }

@media (max-width: 48rem) {
  .months { grid-template-columns: repeat(6, minmax(0, 1fr)) }
}
