.pit {
  position: relative;
  display: grid;
  justify-items: center;
  gap: 0;
  min-width: 0;
  min-height: 0;
  padding: 0;
  border-radius: 0;
  background: none;
  opacity: 1;
}

.pit > svg { width: 80%; height: 2.7rem; }
button.pit:enabled:hover .rubbish { fill: #7b583c; }
.name { font: 700 0.82rem/1.5 var(--font-heading); color: light-dark(#3d2a19, #eddcc0); }

.hollow { fill: light-dark(#f3e3c1, #241b15); }
.rubbish { fill: light-dark(#5d412c, #2f2119); }
.fill { transition: clip-path 0.4s; }
.unknown { fill: light-dark(#97785a, #6c543f); }

.known { fill: color-mix(in oklab, var(--ware), #fff 18%); }
.pit.unborn { visibility: hidden; opacity: 0; }
div.pit { transition: opacity 0.6s; }

.spoil, .flag, .spade { position: absolute; bottom: calc(100% + 4px); }

.spoil {
  right: -22%;
  width: 50%;
  height: 2rem;
  border-radius: 50% 50% 0 0 / 100% 100% 0 0;
  background: #7a5638;
  transform-origin: bottom;
  transition: scale 0.4s;
}

.flag {
  left: 20%;
  width: 0.7rem;
  height: 1.3rem;
  background: linear-gradient(90deg, #5a4028 1.5px, #d2452b 0);
  clip-path: polygon(0 0, 100% 22%, 1.5px 45%, 1.5px 100%, 0 100%);
}

.spade {
  bottom: 88%;
  font-size: 1.7rem;
  line-height: 0;
  color: var(--foreground);
  rotate: -30deg;
  animation: dig 0.25s 2;
}

.spade :global(svg) { width: 1em; height: 1em; }

@keyframes dig { 50% { translate: 0 0.5rem; rotate: -50deg; } }

@media (max-width: 40rem) {
  .pit > svg { width: 100%; height: 1.5rem; }
  .spoil { height: 1rem; }
  .rest { display: none; }
}
