figure { margin: 0; transition: opacity 0.25s }

/* It's out of date for as long as the brush is in use. */
.waiting { opacity: 0.6 }
.unused { opacity: 0 }

figcaption { height: 22px; font-size: 0.8rem; font-weight: 500; color: var(--muted-foreground) }
canvas { display: block; width: 100%; aspect-ratio: 12; background: var(--paper) }
