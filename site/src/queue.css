.queue { display: flex; flex-direction: column; min-height: 0; background: var(--sidebar); }
.segmented { margin: 0.75rem; display: flex; }
.segmented button { flex: 1 1 auto; padding-inline: 0.4rem; white-space: nowrap; }
.segmented small { color: var(--muted-foreground); }
.bulk-action { flex: none; margin: 0.5rem 0.75rem; }
.bulk-action ~ .bulk-action { margin-top: 0; }
form p { margin: 0; }
.nothing { margin: 1rem; color: var(--muted-foreground); text-align: center; }

ol { flex: 1; margin: 0; padding: 0; list-style: none; overflow-y: auto; }
li { margin: 0; }

.peak-row {
  display: grid;
  grid-template: "mark name flags level" auto "mark detail detail detail" auto / auto auto 1fr auto;
  align-items: center;
  gap: 0 0.5rem;
  width: 100%;
  min-height: 54px;
  padding: 0.4rem 0.85rem;
  border-top: 1px solid var(--border);
  border-radius: 0;
  text-align: start;
  outline-offset: -2px;
}

.peak-row::before {
  content: "";
  grid-area: mark;
  width: 0.7rem;
  height: 0.7rem;
  margin-inline-end: 0.15rem;
  border: 2px solid var(--standing);
  border-radius: 50%;
  background: var(--standing-fill);
}

.peak-row:hover { background: var(--secondary); }
.peak-row[aria-current="true"] { background: var(--selected); box-shadow: inset 3px 0 var(--primary); }
.peak-row[data-standing="rejected"] :is(.name, .level) { color: var(--muted-foreground); font-weight: 400; }
.peak-row[data-standing="rejected"] .level { text-decoration: line-through; }

.name { grid-area: name; overflow: hidden; font-weight: 600; text-overflow: ellipsis; white-space: nowrap; }
.name.muted { font-weight: 400; }
.level { grid-area: level; font-weight: 600; }
.detail { grid-area: detail; display: flex; justify-content: space-between; color: var(--muted-foreground); font-size: 0.8rem; }
.flags { grid-area: flags; display: flex; flex-wrap: wrap; gap: 0.2rem; }
