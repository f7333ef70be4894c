.tools { display: flex; gap: 2px }

/* Where there's little room, only a screen reader gets the buttons' words. */
@media (width < 1190px) {
  span { position: absolute; width: 1px; height: 1px; overflow: hidden; clip-path: inset(50%) }
}
