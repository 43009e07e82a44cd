.landscape { overflow: clip; }

.sky {
  position: relative;
  background: linear-gradient(light-dark(#dce8e6, #151c2b), light-dark(#f8ecd2, #4a3640));
}

.surface, .site { position: relative; max-width: 78rem; margin-inline: auto; }
.surface { height: 4rem; }

.soil {
  border-top: 5px solid light-dark(#7f9a4e, #4a5f35);
  background: linear-gradient(light-dark(#c79f6d, #5b432d) 38%, light-dark(#d6b382, #523c29) 0 72%, light-dark(#e4c99b, #443223) 0);
}

.site { display: grid; grid-template-columns: repeat(12, minmax(0, 1fr)); padding-inline: 1.25rem; }

.wares {
  position: absolute;
  inset: auto 1.25rem -2px;
  display: grid;
  grid-template-columns: repeat(20, minmax(0, 1fr));
}

.ware { height: 2.6rem; transform-origin: bottom; animation: fire 0.45s; }

@keyframes fire { from { scale: 0.3; opacity: 0; } 65% { scale: 1.18; } }

@media (max-width: 40rem) {
  .surface { height: 2.75rem; }
  .site { padding-inline: 0.25rem; }
  .wares { inset-inline: 0.25rem; }
  .ware { height: 1.3rem; }
}
