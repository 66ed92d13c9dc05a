.contact { display: flex; flex-wrap: wrap; gap: 0.3rem 1.25rem; margin: 0; padding: 0 }
.contact li { margin: 0 }

.list li { flex-wrap: wrap; gap: 0.35rem 0.5rem }
.amount { display: flex; flex: 1 1 100%; justify-content: space-between; gap: 1rem; max-width: none; margin: 0 }
.amount .number { flex: none }
.total { font-size: 1.1rem; font-weight: 600 }
.description { flex: 1 1 100%; max-width: none; margin: 0; color: var(--muted-foreground); font-size: 0.875rem; white-space: pre-line }
