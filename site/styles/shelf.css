/* The shelf of finished pots, which is a strip under the drill and fills the stage after a load. */

.shelf {
  --pot-height: 4.6rem;
  display: grid;
  grid-template-columns: repeat(10, minmax(0, 1fr));
  margin: 0.6rem 0 0;
  padding: 0;
  list-style: none;
}

.shelf li { position: relative; margin: 0; text-align: center; }

.shelf .ware, .shelf .vacant span {
  display: block;
  width: 100%;
  height: var(--pot-height);
  border-bottom: 6px solid light-dark(#97704b, #5c422c);
}

.shelf .vacant span { display: grid; place-items: end center; }

.shelf .vacant span::before {
  content: "";
  width: min(2rem, 55%);
  aspect-ratio: 5 / 4;
  border-radius: 50% 50% 32% 32% / 68% 68% 32% 32%;
  background: radial-gradient(circle at 62% 30%, #b3a594, #85745f);
  opacity: 0.65;
}

.shelf strong { display: block; padding-top: 0.2rem; font-size: 0.9rem; color: var(--grade); }

.kiln {
  display: grid;
  align-content: center;
  aspect-ratio: 3 / 2;
  overflow: visible;
  padding: 0 1.5rem;
  background: radial-gradient(light-dark(#faf4e8, #4a433d), light-dark(#e4d7c1, #262220));
}

.kiln .shelf {
  --pot-height: auto;
  grid-template-columns: repeat(5, minmax(0, 1fr));
  row-gap: 2rem;
}

.kiln .shelf strong { font-size: 1.15rem; }

.ware { fill: var(--glaze); overflow: visible; }
.ware .handle { fill: none; stroke: var(--glaze); stroke-width: 9; }
.ware .gleam { fill: #fff; opacity: 0.13; }

[data-form="mug"] { --glaze: #b9653b; }
[data-form="tumbler"] { --glaze: #6f9c8c; }
[data-form="bowl"] { --glaze: #48699c; }
[data-form="flared_bowl"] { --glaze: #c99a3f; }
[data-form="jug"] { --glaze: #85583e; }
[data-form="jar"] { --glaze: #93a9b3; }
[data-form="bottle"] { --glaze: #5f7d46; }
[data-form="vase"] { --glaze: #a23f3f; }

@media (max-width: 52rem) {
  .shelf { --pot-height: 2.6rem; }
  .shelf strong { font-size: 0.66rem; }
  .kiln { padding: 0 0.6rem; }
  .kiln .shelf { row-gap: 0.75rem; }
  .kiln .shelf strong { font-size: 0.9rem; }
}
