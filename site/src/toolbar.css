.tools { display: flex; gap: 2px }

/* Where there's little room, the buttons' words are left to tooltips and screen readers. */
@media (width < 1190px) {
  span { position: absolute; width: 1px; height: 1px; overflow: hidden; clip-path: inset(50%) }
}
