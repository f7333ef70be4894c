.segmented { grid-column: span 2; display: grid; grid-template-columns: 1fr 1fr }
