/* A picture with a panel beside it, and the controls in that panel. */

.workspace {
  /* This is the most that fits in the window below the masthead. */
  --picture-height: min(100svh - 9rem, 34rem);
  display: grid;
  grid-template-columns: minmax(0, 1fr) 24rem;
  gap: 1rem 1.25rem;
  align-items: start;
}

.stage { overflow: hidden; border-radius: 14px; box-shadow: 0 1px 3px rgb(40 20 0 / 0.2); }

/* The pot stays in sight however far the panel has been scrolled, so it has to fit the window. */
.stage:not(.kiln) {
  position: sticky;
  top: 0.25rem;
  z-index: 1;
  justify-self: center;
  width: min(100%, var(--picture-height) * 3 / 2);
}

/* A control or a notice is scrolled to a place that leaves room for the picture. */
.panel :is(input, select, button, [tabindex], [role="status"]) {
  scroll-margin-top: calc(var(--picture-height) + 0.75rem);
}

#pot-number { scroll-margin-top: 2.25rem; }
#pot-heading { scroll-margin-bottom: 0.5rem; }

.panel {
  align-self: stretch;
  display: flex;
  flex-direction: column;
  gap: 0.7rem;
  padding: 1.4rem;
  border: 1px solid var(--border);
  border-radius: 14px;
  background: var(--card);
}

.panel h2 {
  font-family: var(--font-heading);
  font-size: 1.65rem;
  line-height: 1.2;
  text-wrap: balance;
}

.panel button.primary { width: 100%; min-height: 2.9rem; margin-top: auto; font-size: 1.05rem; }
.panel :is(h2, h3, p) { margin-block: 0; }
.panel :where(p:not(.eyebrow)) { font-size: 0.97rem; line-height: 1.5; }

.asking, .verdict { flex: 1; display: flex; flex-direction: column; gap: 1.1rem; }
.asking .hint { margin-top: -0.4rem; }
.verdict [role="status"] { display: grid; gap: 0.5rem; justify-items: start; }

input[type="range"] { width: 100%; height: 1.9rem; margin: 0; cursor: pointer; }

.amount {
  display: flex;
  gap: 0.6rem;
  align-items: baseline;
  justify-content: center;
  font: 1.4rem var(--font-heading);
}

.amount input {
  width: 9rem;
  height: 3.6rem;
  font: 600 2.2rem var(--font-heading);
  text-align: center;
}

.scale ul { position: relative; height: 2.6rem; margin: 0 0.5rem; padding: 0; list-style: none; }

.scale li {
  position: absolute;
  margin: 0;
  translate: -50%;
  font-size: 0.72rem;
  line-height: 1.25;
  text-align: center;
  white-space: nowrap;
  color: var(--muted-foreground);
}

.scale li::before {
  content: "";
  display: block;
  width: 1px;
  height: 6px;
  margin: 0 auto 2px;
  background: currentColor;
}

.scale small { display: block; font-size: inherit; }

.grade {
  padding: 0.1rem 0.7rem;
  border-radius: 1rem;
  font-size: 0.9rem;
  font-weight: 600;
  color: var(--grade);
  background: color-mix(in oklab, var(--grade) 14%, transparent);
}

.panel .aim {
  align-self: start;
  padding: 0.1rem 0.7rem;
  border-radius: 1rem;
  font-size: 0.85rem;
  font-weight: 600;
  color: var(--yours);
  background: color-mix(in oklab, var(--yours) 12%, transparent);
}

.my-clay { display: flex; gap: 0.6rem; align-items: center; margin-top: 1rem; }
.my-clay > * { margin: 0; }
.my-clay :is(label, select) { flex: none; width: auto; }

/* On a phone, the choice is below the window, and its note comes into sight with it. */
.my-clay select { scroll-margin-bottom: 2rem; }

.biases { display: grid; gap: 0.7rem; margin: 0; padding: 0; list-style: none; }

.biases li {
  display: grid;
  gap: 0.1rem;
  margin: 0;
  padding-left: 0.75rem;
  border-left: 3px solid var(--yours);
}

.losses { display: grid; gap: 0.55rem; margin: 0; font-size: 0.92rem; }
.losses .kept { --swatch: #3fa3d4; }
.losses .shrunk { --swatch: #e8923c; }
.losses .clay { --swatch: #8b7a68; }
.losses .bar { display: flex; gap: 2px; height: 0.9rem; overflow: hidden; border-radius: 5px; }
.losses .bar span { background: var(--swatch); }
.losses dl { display: grid; gap: 0.15rem; margin: 0; }
.losses dl div { display: flex; justify-content: space-between; }

.losses :is(dt, dd) {
  margin: 0;
  color: inherit;
  font: inherit;
  font-variant-numeric: tabular-nums;
}

.losses dt::before {
  content: "";
  display: inline-block;
  width: 0.65rem;
  height: 0.65rem;
  margin-right: 0.5rem;
  border-radius: 3px;
  background: var(--swatch, linear-gradient(90deg, #3fa3d4 33%, #e8923c 0 66%, #8b7a68 0));
}

.losses dl .kept { padding-top: 0.2rem; border-top: 1px solid var(--border); font-weight: 600; }
.losses figcaption { margin: 0; font-size: 0.85rem; color: var(--muted-foreground); }

@media (max-width: 52rem) {
  .workspace { grid-template-columns: minmax(0, 1fr) 18rem; gap: 0.75rem; }
  .panel { padding: 1rem; }
  .panel h2 { font-size: 1.35rem; }
  .asking, .verdict { gap: 0.8rem; }
}

/* A small window has the picture above the panel, unless there's more room for it at the side. */
@media (max-width: 34rem), (max-width: 52rem) and (orientation: portrait) {
  .workspace { --picture-height: min(45svh, 100vw * 2 / 3); grid-template-columns: minmax(0, 1fr); }
  #pot-number { scroll-margin-top: calc(var(--picture-height) + 2.25rem); }
}
