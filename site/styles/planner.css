/* The panels of Plan a pot. */

.planner { gap: 0.3rem; }

.planner .choice {
  display: flex;
  gap: 0.6rem;
  align-items: center;
  margin-bottom: 0.4rem;
  font: 600 1.35rem var(--font-heading);
}

.planner .choice select { flex: 1; width: auto; font: inherit; }

.planner .size {
  display: grid;
  grid-template-columns: 7rem 1fr 3.8rem;
  gap: 0.4rem;
  align-items: center;
}

.planner .size > * { grid-column: auto; }
.planner .size strong { text-align: right; font-variant-numeric: tabular-nums; }
.planner .losses { margin-top: auto; padding-top: 0.9rem; }
.planner :is(.fired-size, .note) { font-size: 0.85rem; }

.planner .part {
  display: grid;
  grid-template-columns: minmax(0, 1fr);
  gap: 0.5rem;
  margin-top: 0.5rem;
  padding-top: 0.75rem;
  border-top: 1px solid var(--border);
}

.planner [role="status"] { scroll-margin-bottom: 0.75rem; }
.planner h2 { font-size: 1.15rem; }

.figures { display: flex; gap: 0.75rem; justify-content: space-between; margin: 0; }
.figures :is(dt, dd) { margin: 0; }
.figures dt { font-size: 0.85rem; font-weight: 400; color: var(--muted-foreground); }
.figures dd { font: 600 1.2rem var(--font-heading); color: inherit; }

.amounts { padding-top: 0.4rem; }
.amounts > :first-child dd { color: var(--water); }
.amounts > :last-child { text-align: right; }

.planner :is(.wanted, .ways) { display: flex; flex-wrap: wrap; gap: 0.4rem; align-items: center; }
.planner .wanted > * { width: auto; margin: 0; }
.planner .wanted label { width: 7rem; }
.planner .wanted input { flex: 1; width: 5rem; min-width: 5rem; }
.planner .ways button { flex: 1; padding-inline: 0.4rem; white-space: nowrap; }

.keeping form { display: grid; grid-template-columns: minmax(0, 1fr); gap: 0.4rem; }
.keeping form > * { width: 100%; margin: 0; }

.planner .plans { margin-inline: 0; padding-inline: 0; }
.planner .plans tbody tr { padding-inline: 0.3rem; }
.plans button + button { margin-left: 0.3rem; }

/* A name may be one long word, and its spaces may be all that tells it from another. */
.plans tbody tr > :first-child, .keeping .note, dialog.confirm h2 {
  white-space: pre-wrap;
  overflow-wrap: anywhere;
}
