.paint-0 { --paint: #c8553d }
.paint-1 { --paint: #3f7cac }
.paint-2 { --paint: #d9992b }
.paint-3 { --paint: #4c956c }
.paint-4 { --paint: #8f66ab }
.paint-5 { --paint: #c9668d }

.time p { display: flex; justify-content: space-between; gap: 1rem; max-width: none; margin-top: 0.4rem; font-size: 0.875rem }
.time p span { color: var(--muted-foreground) }

.bar {
  display: flex;
  height: 0.9rem;
  overflow: hidden;
  border-radius: 1rem;
  background: repeating-linear-gradient(-45deg, var(--accent) 0 4px, var(--muted) 4px 8px);
}
.bar span { background: var(--paint); box-shadow: inset -2px 0 var(--card) }

.houses { display: flex; flex-wrap: wrap; row-gap: 1rem; margin: 0; padding: 0; list-style: none }
.houses li { display: grid; flex: 0 1 7.5rem; align-content: start; margin: 0; text-align: center }
.houses strong { margin-top: 0.35rem; font-variant-numeric: tabular-nums }
.houses span { padding-inline: 0.25rem; color: var(--muted-foreground); font-size: 0.8rem; line-height: 1.25 }

/* Each house draws its own stretch of the sidewalk. */
.house { width: 100%; height: 3.6rem; border-bottom: 3px solid var(--accent); stroke: var(--paint); stroke-width: 1.5; stroke-linejoin: round }
.roof { fill: var(--paint) }
.wall { fill: color-mix(in srgb, var(--paint) 18%, var(--card)) }
.window { fill: #ffe9a8 }

.vacant { --paint: var(--input); color: var(--muted-foreground) }
.vacant path { fill: var(--card); stroke-dasharray: 3 2.5; stroke-width: 1 }

@media (max-width: 40rem) {
  .houses li { flex-basis: 25% }
  .house { height: 3rem }
}
