.card.proposal { border-color: var(--ink-4) }
.proposal h2 { margin: 0 }
.proposal .tile { background: var(--tint-4); color: var(--ink-4) }
p.proposal { max-width: none; padding: 0.75rem 1rem; border-radius: var(--radius); background: var(--tint-4) }
