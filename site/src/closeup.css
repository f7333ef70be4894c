figure { display: grid; gap: 8px; margin: 0 }
canvas { width: 100%; height: auto; border-radius: var(--radius) }

dl { display: grid; grid-template-columns: 1fr 1.5fr 1fr; margin: 0; text-align: center }
dt { font-size: 0.75rem; font-weight: 400; color: var(--muted-foreground) }
dd { margin: 0; font-size: 1.05rem; font-variant-numeric: tabular-nums }
