.day { position: relative; padding: 0.3rem 1.6rem 0 4rem; background: var(--background); }
.lanes { position: absolute; inset: 0.7rem auto 0.9rem 0.85rem; display: grid; align-content: space-between; color: var(--muted-foreground); font-size: 0.75rem; }
.strip { position: relative; height: 4rem; cursor: pointer; }
svg { position: absolute; inset: 0; width: 100%; height: 100%; overflow: visible; }
path { fill: none; stroke-linecap: round; vector-effect: non-scaling-stroke; }
.outline { fill: var(--accent); }
.stems { stroke: var(--standing); stroke-width: 1.5; }
.rings { stroke: var(--standing); stroke-width: 9; }
.centers { stroke: var(--standing-fill); stroke-width: 5; }
.is-dense .stems { stroke-width: 0.5; }
.is-dense .rings { stroke-width: 4; }
.is-dense .centers { stroke-width: 2; }
.trains { stroke: var(--foreground); stroke-width: 4; stroke-linecap: square; }
.cursor { position: absolute; inset-block: 0 -0.25rem; width: 17px; border-radius: 5px; background: color-mix(in srgb, var(--chart-1) 22%, transparent); translate: -50%; }
.hours { position: relative; height: 1.4rem; color: var(--muted-foreground); font-size: 0.75rem; }
.hours span { position: absolute; top: 0.2rem; translate: -50%; }
