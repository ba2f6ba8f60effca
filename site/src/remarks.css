.remarks { display: grid; gap: 0.3rem; margin: 0; padding: 0; list-style: none; }
.remarks:not(:has(li)) { display: none; }
li { display: grid; grid-template-columns: auto 1fr; align-items: center; gap: 0.5rem; margin: 0; padding: 0.35rem 0.7rem; border-radius: var(--radius); background: var(--secondary); overflow-wrap: anywhere; }
.flagged { background: var(--warning-soft); color: var(--warning); }
