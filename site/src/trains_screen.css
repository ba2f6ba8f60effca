h3 { margin: 0.75rem 0 -0.4rem; }
