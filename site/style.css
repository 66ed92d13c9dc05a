@import "stet/look";

/* A front door's green, on warm paper. */
@palette { color: #2c6a4b; gray: warm }

:root {
  --radius: 10px;
  --font-size: 15px;
  --font-heading: "Iowan Old Style", Charter, "Bitstream Charter", Georgia, serif;
  --background: light-dark(#fbf8f1, #171613);
}

h1 { font-size: 2rem }
h2 { font-family: var(--font-heading); font-size: 1.35rem }
h1, h2, h3, p, li { overflow-wrap: anywhere }
main section { border-top: 1px solid var(--accent) }
section .stats > div { padding-top: 0; border-top: 0 }
.columns > section:not(.wide) { flex-basis: 13rem }
.brand { font-family: var(--font-heading); color: var(--primary-text) }
.form-page { width: 100%; max-width: 38rem; margin-inline: auto; --gap: 1.25rem }
.columns.halves { --column-width: 22rem; --gap: 1rem; align-items: start }
.columns.fields { --column-width: 10rem; --gap: 1rem }

/* A quiet line of explanation, after an icon. */
.aside { display: flex; gap: 0.5rem; color: var(--muted-foreground); font-size: 0.875rem }
.aside svg { flex: none; margin-top: 0.2em }

/* An icon on a colored square. */
.tile {
  display: inline-grid;
  flex: none;
  place-items: center;
  width: 2.6rem;
  height: 2.6rem;
  border-radius: var(--radius);
  background: var(--selected);
  color: var(--primary-text);
}
.tile svg { width: 1.3rem; height: 1.3rem }
.kind-repairs { background: var(--tint-2); color: var(--ink-2) }
.kind-garden { background: var(--tint-5); color: var(--ink-5) }
.kind-plumbing { background: var(--tint-1); color: var(--ink-1) }
.kind-electrical { background: var(--tint-4); color: var(--ink-4) }
.kind-painting { background: var(--tint-6); color: var(--ink-6) }
.kind-other { background: var(--secondary); color: var(--foreground) }
.kind-lifting { background: var(--tint-3); color: var(--ink-3) }

.cards { display: grid; gap: 0.75rem; margin: 0; padding: 0; list-style: none }
.cards > li { margin: 0 }
.cards.two-up { grid-template-columns: repeat(auto-fill, minmax(min(24rem, 100%), 1fr)) }
.filters { flex-wrap: nowrap }
.filters select { width: auto }
.one-line { overflow: hidden; text-overflow: ellipsis; white-space: nowrap }
.prose { max-width: 44rem; white-space: pre-line }

/* A picture, then a title over its small print, then a figure or a button. */
.line { display: flex; flex-wrap: wrap; align-items: center; gap: 0.5rem 0.85rem }
.line > div { flex: 1 1 9rem; min-width: 0 }
.line small { display: block; color: var(--muted-foreground) }
.line > .avatar { width: 2.6rem; height: 2.6rem; font-size: 0.95rem }
.figure { margin: 0; font-size: 1.15rem; font-weight: 600; font-variant-numeric: tabular-nums; text-align: end }
.figure small { font-size: 0.85rem; font-weight: 400 }
.offer { padding: 0.75rem 1rem; border-radius: var(--radius); background: var(--muted) }
.offer.shared { background: var(--selected) }
.offer > div { flex-basis: 14rem }
.offer > button { margin-inline-start: auto }
.offer > button:not(.primary) { background: var(--card); box-shadow: inset 0 0 0 1px var(--input) }
.card.line { padding: 0.85rem 1rem }

.round small { white-space: normal }
hgroup .badge { margin-inline-start: 0.35rem; vertical-align: baseline }
.visit { --gap: 1.25rem; align-content: start }
.visit h3 { margin: 0; font-size: 1.2rem }
.tile.date { width: 3.1rem; height: 3.1rem; align-content: center; line-height: 1.1 }
.tile.date span { font-size: 0.7rem; letter-spacing: 0.06em; text-transform: uppercase }
.tile.date b { font-size: 1.3rem }
h4 { margin-bottom: 0.5rem; font-family: var(--font-sans); font-size: 0.875rem }
.fitting { display: flex; flex-wrap: wrap; gap: 0.4rem; margin: 0; padding: 0; list-style: none }
.fitting li { margin: 0; padding: 0.2rem 0.7rem; border: 1px dashed var(--input); border-radius: 1rem; font-size: 0.85rem }

/* A link that makes its whole card clickable. */
.cover { color: inherit; font-weight: 600; text-decoration: none }
.cover::after { content: ""; position: absolute; inset: 0 }
.card:has(.cover) { position: relative }
.card:has(.cover:hover) { border-color: var(--primary) }

.choice { display: grid; gap: 0.6rem; align-content: start; color: inherit; text-decoration: none }
.choice > * { margin: 0 }
.choice:hover { border-color: var(--primary) }
.choice p { color: var(--muted-foreground) }

/* Signing in */
.sign-in { width: 100%; max-width: 24rem; margin-inline: auto }
.signed-out { visibility: hidden }
.sign-in-again { width: 26rem; border: 0; background: none; box-shadow: none }
.sign-in-again[open] { display: grid; gap: 1rem }
.sign-in-again > .row { order: -1 }
.sign-in-again::backdrop { background: var(--background) }
fieldset[name=code] { display: contents }
