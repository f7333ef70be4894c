.caption {
  position: relative;  /* This keeps it above the paper's shadow. */
  display: flex;
  align-items: center;
  gap: 16px;
  height: 48px;
  container-type: inline-size;
}

p {
  flex: 1;
  margin: 0;
  font: italic 1.05rem / 1.2 var(--font-heading);
  text-align: center;
  color: #d9d3c4;
}

strong { display: block; font-weight: inherit; color: var(--paper) }

button { flex: none }

/* Where there's no room for both, the way back to a painting comes before the storm's story. */
@container (width < 680px) {
  span:has(+ strong) { display: none }
}

@media (width < 900px) {
  .caption { gap: 8px }
  p { font-size: 0.85rem }
}
