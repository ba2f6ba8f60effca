@import "stet/look";

/* The blue of the stripe on a Tokaido Shinkansen. */
@palette { color: #1546b0; gray: cool }

:root { --navy: #0c2257; --font-size: 14px; font-variant-numeric: tabular-nums; }

/* Each standing has one color, wherever it's shown. */
[data-standing] { --standing-fill: var(--standing); }
[data-standing="waiting"] { --standing: var(--chart-1); --standing-fill: var(--background); }
[data-standing="counted"] { --standing: var(--success-mark); }
[data-standing="reserve"] { --standing: var(--success-mark); --standing-fill: var(--background); }
[data-standing="barred"] { --standing: var(--warning-mark); }
[data-standing="rejected"] { --standing: var(--input); }

.badge.standing { background: color-mix(in srgb, var(--standing) 18%, transparent); color: var(--foreground); }

/* A long flag wraps, so that the queue doesn't cut the number off a train's name. */
.peak-row .flag { max-width: 100%; white-space: normal; }

.app { display: flex; flex-direction: column; height: 100dvh; }

.bar { display: flex; align-items: center; gap: 0.25rem; padding: 0.5rem 1rem; background: var(--navy); color: white; }
.bar h1 { display: flex; align-items: center; gap: 0.5rem; margin: 0 0.6rem 0 0; font-size: 1.1rem; white-space: nowrap; }

.workbench {
  display: grid;
  grid-template: "day day result" auto "queue peak result" minmax(0, 1fr) / 18.5rem minmax(0, 1fr) 21rem;
  flex: 1;
  gap: 1px;
  min-height: 0;
  background: var(--border);
}

.day { grid-area: day; }
.queue { grid-area: queue; }
.peak { grid-area: peak; background: var(--background); }
.result { grid-area: result; }

.bar > button { border-color: transparent; background: transparent; box-shadow: none; color: inherit; white-space: nowrap; }
.bar > button:hover:enabled { background: #ffffff22; }
.bar :focus-visible { outline-color: white; }
.bar .end { margin-inline-start: auto; }
.bar > .survey-menu { min-width: 0; flex-shrink: 1; background: #ffffff18; }
.survey-menu span { overflow: hidden; text-overflow: ellipsis; }

.screen { display: flex; flex: 1; flex-direction: column; min-height: 0; margin: 0; padding: 0; overflow-y: auto; }
.screen > [role="tabpanel"] { display: flex; flex: 1; flex-direction: column; min-height: 0; margin: 0; padding: 0; outline: none; }

.bar [role="tablist"] { --foreground: white; flex: none; align-self: stretch; margin: -0.5rem 1rem; border: 0; box-shadow: none; }
.bar [role="tab"] { height: auto; color: #c5d3f5; }
.bar [role="tab"][aria-selected="true"] { border-color: white; color: white; }

.report { display: grid; flex: none; grid-template-columns: minmax(0, 1fr); gap: 1rem; width: min(100%, 74rem); margin-inline: auto; padding: 1.5rem 1.25rem 3rem; }
.report > header { display: flex; flex-wrap: wrap; align-items: center; gap: 0.5rem; }
.report > p { margin-bottom: 0; }
.report hgroup { flex: 1 1 26rem; }
.report hgroup > * { margin: 0; overflow-wrap: anywhere; }
.report h2:is(hgroup *) { font-size: 1.6rem; }

/* Without room for three columns, the page scrolls and the queue keeps a box of its own. */
@media screen and ((width < 70rem) or (height < 30rem)) {
  .app { height: auto; min-height: 100dvh; }
  .screen, .peak.peak { overflow: visible; }
  .workbench { grid-template: "day day" auto "queue peak" minmax(34rem, auto) "result result" auto / 17rem minmax(0, 1fr); }
  .queue { contain: size; }
}

@media screen and (width < 52rem) {
  .bar { flex-wrap: wrap; }
  .bar h1 span, .load-files span { display: none; }
  .bar > .survey-menu { flex: 1 1 0; justify-content: space-between; }
  .bar [role="tablist"] { flex-basis: 100%; order: 1; margin: 0 0 -0.5rem; }
  .bar [role="tab"] { flex: 1; justify-content: center; }
  .workbench { grid-template: "day" auto "peak" auto "result" auto "queue" 26rem / minmax(0, 1fr); }
}

@media print {
  .app, .screen, .screen > [role="tabpanel"] { display: block; height: auto; overflow: visible; }
  .bar { display: none; }
  .report { display: block; padding: 0; zoom: 0.65; }
  .report > * + * { margin-block: 0.8rem; }
}
