h2, p { overflow-wrap: anywhere; }
p { margin: 0; }
.fields { display: grid; grid-template-columns: 1fr 1fr; align-items: end; gap: 0.8rem 1rem; }
.fields :is(input, select) { width: 100%; }
.outlook { padding: 0.5rem 0.75rem; border-radius: var(--radius); background: var(--secondary); }
