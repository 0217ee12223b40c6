/* The screens that are read from top to bottom: the potter's eye, and their notebook. */

.report { display: grid; grid-template-columns: minmax(0, 1fr); gap: 1rem; padding-top: 0.5rem; }
.report h2 { margin: 0; font-family: var(--font-heading); font-size: 1.45rem; }
.report hgroup p { max-width: 46rem; }

.cues {
  display: grid;
  grid-template-columns: repeat(auto-fill, minmax(min(19rem, 100%), 1fr));
  gap: 1rem;
}

.cue {
  display: flex;
  flex-direction: column;
  gap: 0.6rem;
  padding: 1.1rem;
  border: 1px solid var(--border);
  border-radius: 14px;
  background: var(--card);
}

.cue.found { border-color: var(--yours); }
.cue p { margin: 0; }
.cue .advice { margin-top: auto; padding-top: 0.6rem; border-top: 1px solid var(--border); }

.finding { display: grid; gap: 0.35rem; }
.finding strong, .cue .standing { font: 1.12rem/1.3 var(--font-heading); }
.finding strong { font-weight: 700; color: var(--yours); }

.forms {
  display: flex;
  flex-wrap: wrap;
  gap: 0.1rem 0.8rem;
  margin: 0;
  padding: 0;
  list-style: none;
  font-size: 0.85rem;
}

.finding .forms::before { content: "Seen on"; color: var(--muted-foreground); }
.forms li { margin: 0; }

.forms li::before {
  content: "";
  display: inline-block;
  width: 0.6rem;
  height: 0.6rem;
  margin-right: 0.3rem;
  border-radius: 50%;
  background: var(--glaze);
}

.plot { width: 100%; }
.plot text { font-size: 10px; fill: var(--muted-foreground); }
.plot .axis { stroke: var(--muted-foreground); }
.plot .rule { stroke: var(--border); }
.plot .trend { stroke: var(--yours); stroke-width: 2.5; stroke-linecap: round; }
.plot circle { fill: var(--glaze); stroke: var(--card); stroke-width: 0.8; }

.report > header {
  display: flex;
  gap: 1rem;
  align-items: center;
  justify-content: space-between;
  margin-top: 0.75rem;
}

.report > header button { flex: none; }
.report strong[data-grade] { color: var(--grade); }

.report .log {
  margin: 0;
  padding: 0.4rem 1.1rem;
  border: 1px solid var(--border);
  border-radius: 14px;
  background: var(--card);
}

.report .log tr { --row-background: var(--card); }

.summaries { display: grid; grid-template-columns: minmax(0, 1fr) 21rem; gap: 1rem; }
.summaries .card { padding: 1.1rem; border-radius: 14px; }

.shelf.shapes { --pot-height: 6rem; grid-template-columns: repeat(8, minmax(0, 1fr)); }
.shapes strong { font-size: 1.05rem; }
.shapes small { display: block; color: var(--muted-foreground); }
.shapes .untried .ware g { opacity: 0.25; }

.loads { display: grid; gap: 0.45rem; margin: 0.9rem 0 0; padding: 0; list-style: none; }

.loads li {
  display: grid;
  grid-template-columns: 3.8rem 1fr 2.8rem;
  gap: 0.5rem;
  align-items: center;
  margin: 0;
}

.loads .track span {
  display: block;
  min-width: 2px;
  height: 0.7rem;
  border-radius: 0 4px 4px 0;
  background: var(--grade);
}

.loads strong { text-align: right; color: var(--grade); }

@media (max-width: 52rem) {
  .summaries { grid-template-columns: minmax(0, 1fr); }
  .shelf.shapes { --pot-height: 4.5rem; grid-template-columns: repeat(4, minmax(0, 1fr)); }
}
