.segmented { grid-column: span 2; display: grid; grid-template-columns: 1fr 1fr; background: var(--slate) }
button[aria-pressed="true"] { background: var(--button) }
