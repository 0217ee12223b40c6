@import "stet/look";
@import "./styles/picture.css";
@import "./styles/drill.css";
@import "./styles/planner.css";
@import "./styles/shelf.css";
@import "./styles/report.css";

@palette { color: #a8492a; gray: warm }

:root {
  --font-heading: "Iowan Old Style", "Palatino Linotype", Palatino, Georgia, "Liberation Serif", serif;
  --radius: 10px;
  --water: light-dark(#1f7fb0, #62b9e6);
  --yours: light-dark(#b3301a, #ff9d7d);
}

html, body { background: light-dark(#f7f2e9, #110f0d); }

.page { max-width: 76rem; margin-inline: auto; padding: 1.1rem 1.5rem 2.5rem; }

.masthead {
  display: flex;
  flex-wrap: wrap;
  gap: 0.5rem 2rem;
  align-items: end;
  justify-content: space-between;
  margin-bottom: 1rem;
}

.masthead h1 { font-size: 1.9rem; line-height: 1.15; }

.masthead [role="tab"] { font-size: 1rem; }
.masthead .badge { margin-left: 0.4rem; }
main > .alert { margin: 0 0 1rem; }

/* This stays in sight however far the page is scrolled, and a control is scrolled clear of it. */
main > .unsaved {
  position: sticky;
  bottom: 0.25rem;
  z-index: 2;
  margin: 1rem 0 0;
  font-size: 0.85rem;
  box-shadow: 0 1px 6px rgb(40 20 0 / 0.35);
}

:root:has(.unsaved) { scroll-padding-bottom: 6.5rem; }

main > [role="tabpanel"] { margin: 0; padding: 0; }

.eyebrow {
  margin: 0;
  font-family: var(--font-sans);
  font-size: 0.78rem;
  font-weight: 600;
  letter-spacing: 0.07em;
  text-transform: uppercase;
  color: var(--muted-foreground);
}

[data-grade="spot_on"] { --grade: light-dark(#1f7049, #6fd19c); }
[data-grade="close"] { --grade: light-dark(#5c6d14, #bccf68); }
[data-grade="wide"] { --grade: light-dark(#95600a, #ecb655); }
[data-grade="fooled"] { --grade: light-dark(#b3301a, #ff9d7d); }

@media (max-width: 52rem) {
  .page { padding: 0.75rem 0.75rem 2rem; }
  .masthead h1 { font-size: 1.5rem; }
}
