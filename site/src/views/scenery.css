.hills { position: absolute; inset: auto 0 0; width: 100%; height: 5rem; }
.far { fill: light-dark(#cdd3ae, #2c3638); }
.near { fill: light-dark(#b3c08c, #2c3b2f); }

.prop {
  position: absolute;
  bottom: 0;
  width: auto;
  height: 100%;
  aspect-ratio: 10 / 7;
  translate: -50%;
  overflow: visible;
}

.wood { fill: none; stroke: #6b4b30; stroke-width: 3.5; stroke-linecap: round; }
.wood.thin { stroke-width: 2; }
.leaves { fill: light-dark(#6f8d4f, #3c5437); }
.leaves.sunlit { fill: light-dark(#83a05b, #496340); }
.rope { stroke: #7c6a52; stroke-width: 0.7; }
.canvas { fill: light-dark(#fbf3df, #b9ad92); }
.canvas.shaded { fill: light-dark(#e3d3b0, #8f846c); }
.doorway { fill: #46342a; }
.earth { fill: #7a5638; }
.tin { fill: #6d7f86; }
.daub { fill: light-dark(#e8d5ae, #85745a); }
.thatch { fill: light-dark(#bf9f62, #6e5833); }
.straw { stroke: #0002; }

.smoke {
  fill: none;
  stroke: light-dark(#8b8578, #b8b0a4);
  stroke-width: 3;
  stroke-linecap: round;
  opacity: 0.3;
}
