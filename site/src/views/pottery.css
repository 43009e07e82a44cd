/* A browser ignores the patterns of an svg that has display: none, so this one just has no size. */
.paints { position: absolute; width: 0; height: 0; }

.motif {
  fill: none;
  stroke: #fdf3df;
  stroke-width: 1.6;
  stroke-linecap: round;
  stroke-linejoin: round;
}

.coil { stroke: #000; stroke-opacity: 0.13; stroke-width: 0.9; }

.clay {
  fill: var(--ware);
  stroke: color-mix(in oklab, var(--ware), #000 35%);
  stroke-width: 1.4;
  stroke-linejoin: round;
}

.handles { fill: none; stroke: color-mix(in oklab, var(--ware), #000 20%); stroke-width: 3; }
.jar { display: block; width: 100%; height: 100%; overflow: visible; }
.decoration { fill: var(--motif); }
