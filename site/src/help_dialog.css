.help { width: 46rem; max-width: calc(100vw - 2rem); }
h2 { outline: none; }
.halves { display: grid; grid-template-columns: repeat(auto-fit, minmax(16rem, 1fr)); align-items: start; gap: 1rem 2rem; }
ol, ul { display: grid; gap: 0.8rem; margin: 0; padding-inline-start: 1.2rem; }
ul { margin-bottom: 0.8rem; }
footer { display: flex; justify-content: end; }
