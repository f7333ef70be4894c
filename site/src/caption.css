.caption {
  position: relative;  /* This keeps it above the paper's shadow. */
  display: flex;
  align-items: center;
  gap: 16px;
  height: 48px;
}

p {
  flex: 1;
  margin: 0;
  font: italic 1.05rem / 1.2 var(--font-heading);
  text-align: center;
  color: #d9d3c4;
}

button { flex: none }

@media (width < 900px) {
  .caption { gap: 8px }
  p { font-size: 0.85rem }
}
