/* The studio and its pots. Lengths here are the drawing's millimetres. */

.studio { display: block; width: 100%; user-select: none; }
.studio text { text-anchor: middle; fill: light-dark(#3a2a1e, #f3e8da); }
.studio .caption { fill: #fff6ea; }

.wall-lit { stop-color: light-dark(#faf4e8, #4a433d); }
.wall-shaded { stop-color: light-dark(#e4d7c1, #262220); }
.table-far { stop-color: light-dark(#97704b, #5c422c); }
.table-near { stop-color: light-dark(#6b4a2e, #33241a); }

.hand {
  fill: none;
  stroke: light-dark(#a08a70, #9a8b7b);
  stroke-width: 0.8;
  stroke-linecap: round;
  stroke-linejoin: round;
}

.hand .skin { fill: light-dark(#e4d3ba, #574d44); }
.hand .creases { opacity: 0.55; }
.hand .measure { stroke: light-dark(#9b8a74, #8b8075); }

[data-clay="earthenware"] { --wet-clay: #96573b; --fired-clay: #cf6f3f; }
[data-clay="stoneware"] { --wet-clay: #8b7a68; --fired-clay: #bf9c6e; }
[data-clay="porcelain"] { --wet-clay: #b3ada3; --fired-clay: #ece7dd; }

.pot {
  --body: color-mix(in oklab, var(--wet-clay), var(--fired-clay) calc(var(--fired) * 100%));
  --glaze: color-mix(in oklab, var(--wet-clay), #f4efe2 calc(var(--fired) * 100%));
  --clay: color-mix(in oklab, var(--body), #ff5a14 calc(var(--heat) * 85%));
  --lining: color-mix(in oklab, var(--glaze), #ffa52e calc(var(--heat) * 85%));
  --edge: color-mix(in oklab, var(--clay), #1c0e04 55%);
  --cut: color-mix(in oklab, var(--clay), #fff3e0 calc(30% - var(--fired) * 24%));
  stroke-linejoin: round;
  stroke-linecap: round;
}

.pot .shadow { fill: #1c0e04; opacity: 0.35; filter: blur(2.5px); }
.pot .back { fill: color-mix(in oklab, var(--clay), #1c0e04 14%); }
.pot .rim { fill: var(--cut); stroke: var(--edge); stroke-width: 0.4; }
.pot .hollow { fill: var(--lining); stroke: var(--edge); stroke-width: 0.4; }
.pot .rings { fill: none; stroke: #1c0e04; stroke-width: 1.6; opacity: 0.08; }
.pot .floor { fill: #1c0e04; opacity: 0.14; }
.pot .cut { fill: var(--cut); stroke: var(--edge); stroke-width: 0.5; }
.pot .handle-edge { fill: none; stroke: var(--edge); stroke-width: 9; stroke-linecap: butt; }
.pot .handle { fill: none; stroke: var(--cut); stroke-width: 8; stroke-linecap: butt; }

.wet-outline {
  fill: none;
  stroke: light-dark(#6b5a48, #cbbca9);
  stroke-width: 1.2px;
  stroke-dasharray: 4 4;
  vector-effect: non-scaling-stroke;
  opacity: 0.8;
}

.water { fill: #2b9bd0; opacity: 0.66; }
.surface { fill: #9ad6f0; stroke: #e8f7fd; stroke-width: 0.5; opacity: 0.92; }
.stream { stroke: #5fb6e0; stroke-width: 4; stroke-linecap: round; opacity: 0.8; }
.puddle { fill: #6fbde3; stroke: #d6effa; stroke-width: 0.5; opacity: 0.8; }

.studio .heading { font: 600 1.3em var(--font-heading); }
.studio .heading.of-water { fill: var(--water); }

.studio .line line {
  stroke: var(--yours);
  stroke-width: 2.5px;
  stroke-dasharray: 7 5;
  vector-effect: non-scaling-stroke;
}

.studio .line text { fill: var(--yours); font-weight: 600; text-anchor: end; }
.studio .line :is(.spill, .shortfall) { text-anchor: middle; }

.studio :is(.heading, .line text) {
  paint-order: stroke;
  stroke: light-dark(#faf4e8, #262220);
  stroke-width: 0.35em;
  stroke-linejoin: round;
}

.studio.draggable { cursor: grab; touch-action: none; }
.studio.draggable:active { cursor: grabbing; }
.grip circle { fill: #b3401f; stroke: #fff; stroke-width: 2; }

.grip path {
  fill: none;
  stroke: #fff;
  stroke-width: 2.2;
  stroke-linecap: round;
  stroke-linejoin: round;
}

/* The picture is small on a phone, so its words are drawn larger. */
@media (max-width: 36rem), (max-height: 28rem) {
  .studio text { font-size: 1.35em; }
  .studio .heading { font-size: 1.55em; }
}
