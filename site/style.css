@import "stet/look";

@palette { color: #1d4468; gray: warm }

/* The book is bound in navy cloth with gilt lettering, and written in ink on ruled cream paper. */
:root {
  --font-sans: "Iowan Old Style", "Palatino Linotype", Palatino, "Book Antiqua", "Liberation Serif", serif;
  --font-heading: var(--font-sans);
  --font-size: 1.0625rem;
  --radius: 3px;

  --background: light-dark(#f8f1df, #211e19);
  --card: light-dark(#fdf9ed, #2a261f);
  --popover: light-dark(#fdf9ed, #2a261f);
  --muted: light-dark(#f0e7d0, #302b23);
  --secondary: light-dark(#f0e7d0, #3b352a);
  --primary-text: light-dark(#1f3f7a, #a9c3f0);
  --input: light-dark(#7d7462, #948b78);
  --accent: light-dark(#f0e7d0, #302b23);
  --border: light-dark(#dccfae, #443d30);

  --cloth: light-dark(#1b3349, #101e2b);
  --weave:
    repeating-linear-gradient(0deg, #ffffff0b 0 1px, #0000 1px 3px),
    repeating-linear-gradient(90deg, #00000026 0 1px, #0000 1px 3px),
    repeating-linear-gradient(0deg, #0000 0 5px, #00000014 5px 7px), var(--cloth);
  --gilt: #e5c878;
  --blue-ink: light-dark(#1f3f7a, #a9c3f0);
  --red-ink: light-dark(#a5301f, #f09a8a);
  --blue-rule: light-dark(#c5d3dc, #35414a);
  --red-rule: light-dark(#d08a7c, #7d463c);

  /* A night is one of these three, wherever it's drawn. */
  --home: light-dark(#e8dec3, #353026);
  --free: light-dark(#a9d3c4, #2f5f52);
  --lent: light-dark(#1d4468, #8db6dd);
}

body { display: flow-root; min-height: 100dvh; background: var(--weave) }
h1 { font-size: 2rem; font-weight: 600; letter-spacing: 0 }
h2 { font-size: 1.25rem; letter-spacing: 0 }
h3, .label { font-size: 0.78rem; font-weight: 600; letter-spacing: 0.09em; text-transform: uppercase; color: var(--muted-foreground) }

/* The closed book. */
.cover {
  display: grid;
  gap: 2rem;
  align-content: center;
  width: min(34rem, 100% - 2rem);
  min-height: calc(100dvh - 4rem);
  margin: 2rem auto;
  padding: 2rem clamp(1rem, 5vw, 4rem);
  border: 4px double var(--gilt);
}
.cover > header { display: grid; gap: 0.6rem; justify-items: center; text-align: center; color: var(--gilt); font-style: italic }
.cover > header svg { width: 3rem; height: 3rem; stroke-width: 1.25 }
.cover-title { font-size: 1.9rem; font-style: normal; line-height: 1.2; letter-spacing: 0.12em; text-transform: uppercase; text-shadow: 0 -1px #000a }
.cover > main { padding: 1.75rem; background: var(--background); outline: 1px solid var(--red-rule); outline-offset: -0.5rem; box-shadow: 0 1px 4px #0008 }
.cover > header p { margin: 0 }
.cover h1 { font-size: 1.4rem }

/* The open book. */
.book { background: none }
.book > header { background: var(--weave); border-color: #e5c87844; color: var(--gilt); backdrop-filter: none }
.book > header :is(a, button, svg) { color: var(--gilt); text-decoration: none }
.book > header :is(nav a:hover, button:hover, [aria-current]) { background: #ffffff1c }
.book > header .row > a { display: flex; gap: 0.4rem; align-items: center; font-style: italic }
.book .count { margin-inline-start: 0.35rem; padding-inline: 0.4em; border-radius: 1em; background: #b23522; color: white; font-size: 0.85em }
.book .brand svg { background: none; box-shadow: none }
.book .brand { font-variant: small-caps; letter-spacing: 0.05em }
.book > main {
  width: min(80rem, 100% - 3rem);
  max-width: none;
  min-height: calc(100dvh - 8rem);
  margin: 1.25rem auto 2.5rem;
  padding: 2rem 2.5rem 3rem 3.5rem;
  border-radius: 2px 8px 8px 2px;
  background: linear-gradient(90deg, #3c280a38, #3c280a0d 1rem, #0000 2.5rem), var(--background);
  /* These are the edges of the pages underneath. */
  box-shadow: 2px 2px var(--border), 4px 4px var(--background), 6px 6px var(--border), 8px 10px 18px #0008;
}

@media (max-width: 72rem) {
  .book > header .row span { display: none }
}

@media (48rem < width <= 72rem) {
  .book .brand span { display: none }
}

@media (max-width: 48rem) {
  .book .brand { font-size: 0.9rem; letter-spacing: 0; white-space: nowrap }
  .book .stats { gap: 0.75rem; grid-template-columns: repeat(3, minmax(0, 1fr)) }
  .book .stats dt { font-size: 0.8rem }
  .book .stats dd { font-size: 1.3rem }
  .trips li > div { flex-basis: 100% }
  .nights :is(th, td):nth-child(5) { display: none }
  .book .movements dd { font-size: 0.95rem }
  .book > main > header .row { gap: 0.25rem 0 }
  .book > header nav { background: var(--weave); border-color: #e5c87844 }
  .book > main { width: calc(100% - 0.75rem); margin-top: 0.4rem; padding: 1.25rem 0.9rem 2rem; background: var(--background); box-shadow: none }
}

@media print {
  body, .book > main { background: none; box-shadow: none }
  .book > header, .no-print { display: none }
  .book > main { width: auto; margin: 0; padding: 0 }
  .holders :is(td, th) { font-size: 0.85rem }
  .holders tr > :nth-child(9) { display: none }  /* the column of buttons */
}

/* A berth's nights, with the margin beside them. */
.spread { display: grid; gap: 1.5rem; grid-template-columns: minmax(0, 3fr) minmax(0, 2fr) }
.nights { display: grid; gap: 0.5rem; align-content: start; grid-template-columns: minmax(0, 1fr) }
.nights .row-link { white-space: nowrap }
.nights .ruled td { height: auto; padding-block: 0.2rem }

@media screen and (max-width: 60rem) {
  .spread { grid-template-columns: minmax(0, 1fr) }
  .nights .ruled :is(td, th) { padding-inline: 0.25rem; font-size: 0.85rem }
}

/* On a phone or on paper, a statement's columns all have to fit. */
@media (max-width: 48rem) {
  :is(.runs, .transfers, .since-paid) .ruled :is(td, th) { min-width: 0; padding-inline: 0.25rem; font-size: 0.85rem }
}

/* Tables are ruled like a ledger. */
.ruled { border: 0; border-radius: 0; background: none; box-shadow: none }
.ruled td { border-color: var(--blue-rule) }
.ruled thead th { border-bottom: 3px double var(--red-rule); font-variant: small-caps }

/* A slip of paper that's pinned to the page. */
.pinned { display: flex; flex-wrap: wrap; gap: 0.5rem 1rem; align-items: center; padding: 0.7rem 1rem; border-inline-start: 4px solid var(--red-ink); background: var(--card); box-shadow: 0 1px 3px #0003 }
.pinned p { flex: 1 1 18rem; max-width: none; margin: 0 }

.since { gap: 1.5rem; padding: 1.25rem clamp(0.75rem, 2vw, 1.5rem); border: 1px solid var(--border); border-top: 4px solid var(--red-ink) }
.bridge th:first-child { color: var(--foreground); font-size: 1.1rem; font-weight: 600; white-space: normal }
.bridge td:not(:first-child) { width: 14% }

.movements dd { font-size: 1.1rem; font-weight: 400; letter-spacing: 0; color: inherit }
.movements dd.muted { color: var(--muted-foreground) }

/* Forms. */
.form-dialog { width: 36rem }
.form-dialog h2 { margin-bottom: 1rem }
.form-dialog h3 { margin-block: 0.25rem -0.5rem }
.fields { display: grid; gap: 0.75rem; grid-template-columns: repeat(auto-fit, minmax(5.5rem, 1fr)) }
.fields input, input[role=combobox] { width: 100%; min-width: 0 }
button:not([class], [role], th *), button.small:not(.ghost) { box-shadow: inset 0 0 0 1px var(--border) }
.hint { font-size: 0.92rem; color: var(--muted-foreground) }
.slip { max-width: 30rem }
.mishap { margin: 3rem auto }
.mishap h1 { font-size: 1.4rem }

.swatch { display: inline-block; width: 0.75rem; height: 0.75rem; margin-inline-end: 0.5rem; border-radius: 2px }
.use-home { background: var(--home) }
.use-free { background: var(--free) }
.use-lent { background: var(--lent) }
.red-ink { color: var(--red-ink) }

/* Signing in. */
.signed-out { visibility: hidden }
.sign-in-again { width: 26rem }
.sign-in-again[open] { display: grid; gap: 1rem }
.sign-in-again > .row { order: -1 }
.sign-in-again::backdrop { background: var(--weave) }
fieldset[name=code] { display: contents }
