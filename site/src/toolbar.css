.tools { display: flex; gap: 2px }
