section { gap: 0 }
.check-row { display: grid; grid-template-columns: 11rem 1fr 19.5rem; gap: 0.25rem 1.5rem; align-items: start }
div.check-row { align-items: end }
.outcome { flex-wrap: nowrap; justify-content: space-between; min-height: 2.2rem }
.outcome button { flex: none }
.pass-line { display: flex; gap: 0.75rem; font-size: 0.9em; color: var(--muted-foreground) }
.pass-line button { font-size: inherit }

@media (width < 72rem) {
  .check-row { grid-template-columns: 1fr }
}
