/* The panels of Plan a pot. */

.planner { gap: 0.3rem; }

.planner .choice {
  display: flex;
  gap: 0.6rem;
  align-items: center;
  margin-bottom: 0.4rem;
  font: 600 1.35rem var(--font-heading);
}

.planner .choice select { flex: 1; width: auto; font: inherit; }

.planner .size {
  display: grid;
  grid-template-columns: 7rem 1fr 3.8rem;
  gap: 0.4rem;
  align-items: center;
}

.planner .size > * { grid-column: auto; }
.planner .size strong { text-align: right; font-variant-numeric: tabular-nums; }
.planner .losses { margin-top: auto; padding-top: 0.9rem; }
.planner :is(.fired-size, .note) { font-size: 0.85rem; }

.planner .part {
  display: grid;
  grid-template-columns: minmax(0, 1fr);
  gap: 0.5rem;
  margin-top: 0.5rem;
  padding-top: 0.75rem;
  border-top: 1px solid var(--border);
}

.planner h2 { font-size: 1.15rem; }

.figures { display: flex; gap: 0.75rem; justify-content: space-between; margin: 0; }
.figures :is(dt, dd) { margin: 0; }
.figures dt { font-size: 0.85rem; font-weight: 400; color: var(--muted-foreground); }
.figures dd { font: 600 1.2rem var(--font-heading); color: inherit; }

.amounts { padding-top: 0.4rem; }
.amounts > :first-child dd { color: var(--water); }
.amounts > :last-child { text-align: right; }

.planner .wanted {
  display: grid;
  grid-template-columns: 7rem minmax(0, 1fr) auto;
  gap: 0.4rem;
  align-items: center;
}

.planner .wanted > * { width: 100%; min-width: 0; margin: 0; }
.planner .ways { display: flex; flex-wrap: wrap; gap: 0.4rem; }
.planner .ways button { flex: 1; padding-inline: 0.4rem; white-space: nowrap; }

.keeping form { display: flex; flex-direction: row; gap: 0.4rem; align-items: center; }
.keeping form > * { margin: 0; }
.keeping form input { flex: 1; width: 0; }

.plans button + button { margin-left: 0.3rem; }

/* A name may be one long word, and its spaces may be all that tells it from another. */
.plans tbody tr > :first-child, .keeping .note, dialog.confirm h2 {
  white-space: pre-wrap;
  overflow-wrap: anywhere;
}
