.dispute { max-width: 52rem; border-inline-start: 4px solid var(--red-ink) }
.early-return { font-size: 1.15rem }
.clash { display: grid; gap: 0.5rem 2rem; align-items: center; grid-template-columns: repeat(auto-fit, minmax(min(16rem, 100%), 1fr)); padding-top: 1rem; border-top: 1px solid var(--blue-rule) }
.dispute p { margin: 0 }
