.chart { max-height: 78dvh; overflow: auto; isolation: isolate }
.line { display: grid; grid-template-columns: 14rem 1fr; min-width: 56rem; border-bottom: 1px solid var(--blue-rule) }
.heading { position: sticky; top: 0; z-index: 3; border-bottom: 3px double var(--red-rule); background: var(--background) }
.name { position: sticky; inset-inline-start: 0; z-index: 2; display: flex; gap: 0.6rem; align-items: center; overflow: hidden; border-inline-end: 3px double var(--red-rule); background: var(--background); text-decoration: none; white-space: nowrap }
.name b { font-size: 1.1rem; text-decoration: underline }
.name small { overflow: hidden; color: var(--muted-foreground); text-overflow: ellipsis }
.track { display: grid; grid-auto-columns: minmax(0, 1fr); grid-auto-flow: column; padding-inline-start: 3px }
.day { display: grid; padding-block: 0.2rem; line-height: 1.15; text-align: center }
.day small { color: inherit }
.today { border-radius: 3px 3px 0 0; background: var(--red-ink); color: var(--background) }
.night { grid-row: 1; height: 2.3rem; margin: 0.2rem 1px 0.2rem 0 }
.night.use-lent { background-color: var(--free) }
.night.tonight { box-shadow: inset 2px 0 var(--red-rule) }
.night a { display: grid; place-content: center; height: 100%; text-decoration: none }
.night a:hover::after { content: "+"; font-size: 1.3rem }
.asked-back { background-image: repeating-linear-gradient(135deg, var(--red-ink) 0 1.5px, #0000 1.5px 6px) }
.bar { z-index: 1; display: block; grid-row: 1; align-self: center; width: auto; min-height: 0; margin-inline: 2px 3px; padding: 0.15rem 0.6rem; overflow: hidden; border-radius: 3px 1rem 1rem 3px; background: var(--lent); color: var(--background); font-size: 0.92rem; font-style: italic; text-align: start; text-overflow: ellipsis; white-space: nowrap }
.legend { gap: 0.25rem 1.5rem; max-width: none }
.bar:disabled { opacity: 1 }
.bar:enabled:hover { filter: brightness(1.2) }

@media (max-width: 48rem) {
  .line { grid-template-columns: 3.5rem 1fr; min-width: 50rem }
  .name small { display: none }
}

@media print {
  .chart { max-height: none }
  .line { min-width: 0 }
}
