.result { display: flex; flex-direction: column; gap: 0.8rem; padding: 0.85rem 1rem; overflow-y: auto; background: var(--sidebar); }
.result > * { flex: none; }
h2, h3, p, figure, dl, ul { margin: 0; }

.site-level { display: grid; justify-items: start; align-content: center; gap: 0.15rem; min-height: 7.6rem; padding: 0.75rem 1rem; border: 1px solid var(--border); border-radius: var(--radius); background: var(--card); color: var(--muted-foreground); }
.site-level h2 { color: inherit; font-size: 0.8rem; letter-spacing: 0.06em; text-transform: uppercase; }
.figure { color: var(--foreground); font-size: 2.8rem; font-weight: 700; line-height: 1.1; }
.figure small { color: var(--muted-foreground); font-size: 1.05rem; font-weight: 400; }
.is-final { border-color: transparent; background: var(--navy); color: #c5d3f5; }
.is-final .figure, .is-final .figure small { color: white; }

.bars { position: relative; display: flex; align-items: end; gap: 3px; height: 6.5rem; border-bottom: 1px solid var(--input); }
.bars.is-dense { gap: 0; }
.counted-bar, .vacant { flex: 1; min-width: 0; min-height: 0; padding: 0; border-radius: 3px 3px 0 0; }
.counted-bar { background: color-mix(in srgb, var(--success-mark) 45%, var(--sidebar)); transition: height 0.2s, background 0.2s; }
.counted-bar.is-averaged { background: var(--success-mark); }
.counted-bar[aria-current="true"] { box-shadow: 0 0 0 2px var(--chart-1); }
.vacant { height: 100%; background: var(--accent); opacity: 0.7; }
.line { position: absolute; inset-inline: 0; border-top: var(--stroke); pointer-events: none; }
.limit { --stroke: 1.5px dashed var(--destructive); }
.mean { --stroke: 2px solid var(--foreground); }
.averaged { --stroke: 8px solid var(--success-mark); }

figcaption { display: flex; flex-wrap: wrap; gap: 0 0.9rem; margin-top: 0.3rem; color: var(--muted-foreground); font-size: 0.8rem; }
.legend::before { content: ""; display: inline-block; width: 0.9rem; margin-inline-end: 0.3rem; border-top: var(--stroke); vertical-align: middle; }

.news:not(:empty) { padding: 0.45rem 0.7rem; border-radius: var(--radius); background: var(--selected); overflow-wrap: anywhere; }
.news:empty { position: absolute; }

.tally { display: grid; gap: 0.15rem; }
.tally div { display: flex; align-items: center; gap: 0.5rem; }
.tally div::before { content: ""; width: 0.7rem; height: 0.7rem; border: 2px solid var(--standing); border-radius: 50%; background: var(--standing-fill); }
.tally dt { color: inherit; font-weight: 400; }
.tally dd { margin: 0 0 0 auto; font-weight: 600; }

section { display: grid; gap: 0.3rem; padding-top: 0.7rem; border-top: 1px solid var(--border); font-size: 0.86rem; }
h3 { font-size: 0.95rem; }
.conditions { padding-inline-start: 1.1rem; color: var(--muted-foreground); }
.conditions li { margin: 0; }
header { display: flex; align-items: center; justify-content: space-between; }
.sample-note { margin-top: auto; padding: 0.6rem 0.8rem; border: 1px dashed var(--input); border-radius: var(--radius); color: var(--muted-foreground); font-size: 0.86rem; }

@media (52rem <= width < 70rem) {
  .result { display: grid; grid-template-columns: 1fr 1fr; gap: 1rem 2rem; }
  .result > button { align-self: center; }
}

@media print {
  .site-level { print-color-adjust: exact; }
}
