/* It stays in one place from peak to peak, so that the pointer needn't move. */
.decision {
  position: sticky;
  bottom: 0;
  z-index: 2;
  display: grid;
  gap: 0.6rem;
  margin: auto -1.25rem 0;
  padding: 0.7rem 1.25rem;
  border-top: 1px solid var(--border);
  background: var(--sidebar);
}

.reasons { display: flex; flex-wrap: wrap; align-items: center; gap: 0.3rem; }
.reasons button { padding-inline: 0.45rem; font-size: 0.82rem; }
.reasons [aria-pressed="true"] { border-color: var(--destructive); background: var(--destructive-soft); color: var(--destructive); }
.caption { flex-basis: 100%; color: var(--muted-foreground); font-size: 0.8rem; }
.verdicts { display: flex; gap: 0.4rem; }
.accept { flex: 1; }
