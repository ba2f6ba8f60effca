.picker { display: flex; flex-wrap: wrap; gap: 0.4rem; }
.choice { display: grid; flex: 1 1 auto; align-content: center; justify-content: start; gap: 0; width: auto; min-height: 2.8rem; padding: 0.2rem 0.7rem; border: 1px solid var(--border); border-radius: var(--radius); line-height: 1.25; text-align: start; }
.choice:last-of-type { flex-grow: 0; }
.choice:hover { background: var(--secondary); }
.choice[aria-pressed="true"] { border-color: var(--chart-1); background: var(--selected); }
.choice small { color: var(--muted-foreground); }
.search { flex: 1 1 9rem; width: 9rem; height: auto; min-height: 2.8rem; border-color: var(--border); }
