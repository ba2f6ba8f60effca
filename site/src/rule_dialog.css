.fields { display: grid; grid-template-columns: 1fr 1fr; align-items: end; gap: 0.8rem 1rem; }
.fields input { width: 100%; }
.summary { margin: 0; padding: 0.5rem 0.75rem; border-radius: var(--radius); background: var(--secondary); }
