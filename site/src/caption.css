.caption { display: flex; align-items: center; justify-content: center; gap: 16px; height: 48px }

p {
  font: italic 1.05rem / 1.2 var(--font-heading);
  text-align: center;
  color: #d9d3c4;
}

button { flex: none }
