/* It stays in one place from peak to peak, so that the pointer needn't move. */
.decision {
  position: sticky;
  bottom: 0;
  z-index: 2;
  display: grid;
  gap: 0.6rem;
  margin: auto -1.25rem 0;
  padding: 0.7rem 1.25rem;
  border-top: 1px solid var(--border);
  background: var(--sidebar);
}

.reasons { display: flex; flex-wrap: wrap; align-items: center; gap: 0.3rem; }
.reasons button { flex: 1 1 auto; gap: 0.35rem; padding-inline: 0.4rem; }
.reasons [aria-pressed="true"] { border-color: var(--destructive); background: var(--destructive-soft); color: var(--destructive); }
.caption { margin-inline-end: 0.2rem; color: var(--muted-foreground); font-size: 0.8rem; }
.verdicts { display: flex; gap: 0.4rem; }
.accept { flex: 1; }
kbd { min-width: 0; padding: 0; border: 0; background: none; box-shadow: none; color: inherit; font: inherit; font-size: 0.75rem; opacity: 0.65; }

@media (hover: none) {
  kbd { display: none; }
}
