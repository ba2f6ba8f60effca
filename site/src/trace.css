.trace { display: flex; flex: 1 0 auto; flex-direction: column; margin: 0; padding: 0 0.9rem 0 2.3rem; font-size: 0.78rem; }
.lane { position: relative; color: var(--muted-foreground); }
.lane svg { position: absolute; inset: 0; width: 100%; height: 100%; overflow: visible; }
.levels { flex: 1; min-height: 9.5rem; margin-top: 0.3rem; border-bottom: 1px solid var(--input); }
.wind { height: 3rem; border-bottom: 1px solid var(--input); --trace: light-dark(#0b7f8c, #4fd1dd); }
.lane-name { position: absolute; top: 50%; right: calc(100% + 0.4rem); translate: 0 -50%; }

path { fill: none; stroke-linecap: round; stroke-linejoin: round; vector-effect: non-scaling-stroke; }
.whole { stroke: var(--input); stroke-width: 1.25; }
.kept { stroke: var(--trace, var(--chart-1)); stroke-width: 2.25; }
.kept-area { fill: var(--chart-1); opacity: 0.14; }

.gridline, .threshold { position: absolute; inset-inline: 0; }
.gridline { border-top: 1px solid var(--border); }
.gridline span { position: absolute; right: calc(100% + 0.4rem); translate: 0 -50%; }
.threshold { border-top: 1px dashed var(--muted-foreground); }
.threshold span { position: absolute; right: 0; bottom: 0; }
.threshold.background span { top: 0.15rem; bottom: auto; }
.wind .threshold span { right: auto; left: 0.4rem; }
.threshold.margin { border-color: var(--warning-mark); color: var(--warning); }

.train-mark { position: absolute; inset-block: 0; border-left: 1px dotted var(--muted-foreground); }
.train-mark span { position: absolute; bottom: 0.2rem; padding: 0 0.4rem; border-radius: 1rem; background: var(--accent); color: var(--foreground); white-space: nowrap; translate: -50%; }
.train-mark.is-second span { bottom: 1.6rem; }
.train-mark.is-matched span { background: var(--primary); color: var(--primary-foreground); }

.top { position: absolute; width: 11px; height: 11px; border: 2px solid var(--background); border-radius: 50%; background: var(--chart-1); translate: -50% -50%; }
.top span { position: absolute; bottom: 130%; left: 50%; padding: 0 0.2rem; background: var(--background); color: var(--foreground); font-size: 0.85rem; font-weight: 700; line-height: 1.1; white-space: nowrap; translate: -50%; }

.times { position: relative; height: 1.3rem; color: var(--muted-foreground); }
.times span { position: absolute; top: 0.1rem; translate: -50%; }

.trim { min-height: 1.5rem; }
figcaption { margin: 0; color: var(--muted-foreground); font-size: 0.8rem; text-align: center; }

@media (width < 36rem) {
  .times span:nth-child(even) { display: none; }
}
