.brand { font-size: 1.25rem; font-weight: 600 }
.hero { display: grid; gap: 2.5rem 4rem; padding-block: 1.5rem }
h1 { font-size: clamp(2.2rem, 5vw, 3.5rem); line-height: 1.05 }
.lead { max-width: 32rem; color: var(--muted-foreground); font-size: 1.15rem }
label { max-width: 22.5rem }
section p { color: var(--muted-foreground) }

@media (min-width: 60rem) {
  .hero { grid-template-columns: 1fr 24rem }
  .entrance { grid-row: span 2; align-self: center }
}
