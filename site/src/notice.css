.notice { flex: 1; display: grid; contain: inline-size }

/* This keeps room for the longer warning, so that nothing moves as one comes or goes. */
.notice::before { content: attr(data-longest); visibility: hidden }

.notice::before, p {
  grid-area: 1 / 1;
  align-content: center;
  margin: 0;
  padding: 2px 8px;
  font-size: 0.8rem;
  font-weight: 500;
  line-height: 1.2;
}

p { border-radius: var(--radius); color: var(--slate); background: #f0c674 }
