.load { width: 44rem; max-width: calc(100vw - 2rem); }
.files { display: grid; grid-template-columns: repeat(auto-fit, minmax(15rem, 1fr)); gap: 1rem; }
.slot { display: flex; flex-direction: column; gap: 0.6rem; padding: 1rem; border: 1px dashed var(--input); border-radius: var(--radius); }
.slot > * { margin: 0; }
.slot pre { padding: 0.5rem 0.7rem; font-size: 0.8rem; }
[role="status"] { flex: 1; min-height: 3.2rem; margin: 0; overflow-wrap: anywhere; }
[role="status"] strong { display: block; }
.warning { max-height: 8rem; overflow-y: auto; }
