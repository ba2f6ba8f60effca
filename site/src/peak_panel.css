.peak { display: flex; flex-direction: column; gap: 0.7rem; min-width: 0; padding: 0.85rem 1.25rem 0; overflow-y: auto; }
header { display: flex; flex-wrap: wrap; align-items: center; gap: 0.2rem 0.6rem; }
h2 { margin: 0; font-size: 1.35rem; overflow-wrap: anywhere; }
.place { margin: 0 0 0 auto; color: var(--muted-foreground); }

.facts { display: grid; grid-template-columns: repeat(4, auto); gap: 0.5rem; margin: 0; }
.facts div { padding-inline-start: 0.7rem; border-inline-start: 2px solid var(--border); }
.facts dt { color: var(--muted-foreground); font-size: 0.8rem; }
.facts dd { margin: 0; font-size: 1.3rem; font-weight: 600; line-height: 1.2; white-space: nowrap; }
.facts small { color: var(--muted-foreground); font-size: 0.8rem; font-weight: 400; }
.facts .is-off { border-color: var(--warning-mark); color: var(--warning); }

@media (width < 30rem) {
  .place { flex-basis: 100%; }
  .facts { gap: 0.3rem; }
  .facts div { padding-inline-start: 0.4rem; }
  .facts dt { font-size: 0.72rem; }
  .facts dd { font-size: 1.1rem; }
}
