.overview { display: grid; grid-template-columns: 20rem 1fr; align-items: center; gap: 1rem 1.5rem; }
.working { display: grid; gap: 0.6rem; }
.working p { margin: 0; }
.formula { padding: 0.6rem 0.9rem; border-radius: var(--radius); background: var(--secondary); font-family: Georgia, serif; font-size: 1.05rem; line-height: 1.8; }
.formula strong { white-space: nowrap; }
.share { color: var(--success); }
h3 { margin: 0.75rem 0 -0.4rem; break-after: avoid; }

@media (width < 44rem) {
  .overview { grid-template-columns: 1fr; }
}

@media print {
  header button { display: none; }
}
