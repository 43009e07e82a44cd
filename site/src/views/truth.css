.truth-row { display: grid; grid-template-columns: 3.9rem 2.75rem 5.75rem 1fr 3.75rem; }

.heads p {
  align-self: end;
  padding-bottom: 0.2rem;
  font-size: 0.75rem;
  font-weight: 600;
  color: var(--muted-foreground);
  white-space: nowrap;
}

.heads p:first-child { justify-self: end; }

.centuries { position: relative; height: 25rem; border-block: 1px solid var(--rule); }
.centuries svg { position: absolute; inset: 0; width: 100%; height: 100%; overflow: visible; }

.names { margin: 0; padding: 0; list-style: none; font: 600 1rem/1 var(--font-heading); }

.names li {
  position: absolute;
  inset-inline: 0.3rem;
  margin: 0;
  translate: 0 -50%;
  white-space: nowrap;
}

.names small { font: 0.7rem var(--font-sans); color: var(--muted-foreground); }
#your-order { text-align: right; }
li.misplaced { color: var(--dent); }

.thread, .leader {
  fill: none;
  stroke: var(--success-mark);
  stroke-width: 1.5;
  vector-effect: non-scaling-stroke;
}

.thread.misplaced { stroke: var(--dent); stroke-width: 2; }

.popularity { fill: var(--ware); }
.future {
  position: absolute;
  inset: 0 0 auto;
  border-bottom: 1.5px solid var(--primary-text);
  background: color-mix(in oklab, var(--sheet), transparent 22%);
  pointer-events: none;
  transition: height 0.3s linear;
}

.year {
  position: absolute;
  right: 0;
  translate: 0 -50%;
  padding-left: 0.3rem;
  background: var(--sheet);
  font-size: 0.72rem;
  color: var(--muted-foreground);
  white-space: nowrap;
}

/* The line is thin, and the box round it is tall enough to point at. */
.sample {
  height: 12px;
  background: linear-gradient(var(--foreground) 0 0) center / 100% 2px no-repeat;
  opacity: 0.8;
}

.column .sample { position: absolute; left: 50%; translate: -50% -50%; }

.legend {
  display: flex;
  flex-wrap: wrap;
  justify-content: center;
  gap: 0.2rem 1.5rem;
  padding-top: 0.6rem;
  font-size: 0.8rem;
  color: var(--muted-foreground);
}

.legend span { display: flex; align-items: center; gap: 0.4rem; }
.legend i { width: 1.2rem; }
.swatch { height: 0.8rem; border-radius: 50%; background: var(--ware); }

@media (max-width: 40rem) {
  .truth-row { grid-template-columns: 2.7rem 1.1rem 2.8rem 1fr 2rem; }
  .heads p { font-size: 0.65rem; line-height: 1.1; white-space: normal; }
  .heads p:first-child { text-align: right; }
  .names { font-size: 0.78rem; }
  .names li { inset-inline: 0.15rem; }
  .names small { display: none; }

  .year {
    width: 2rem;
    padding: 0;
    font-size: 0.6rem;
    line-height: 1;
    text-align: right;
    white-space: normal;
  }
}

/* A disturbed village has room beside its names for the lines that lead to their dates. */
.disturbed { --leaders: 1.5rem; }
.disturbed .truth-row { grid-template-columns: 3.9rem 2.75rem 7.25rem 1fr 3.75rem; }
.disturbed .centuries { height: 30rem; }
.centuries svg.leaders { left: calc(-1 * var(--leaders)); width: var(--leaders); }
.leader { stroke: var(--muted-foreground); stroke-width: 1; }

li.mixed { color: var(--doubt); font-style: italic; }
path.mixed { stroke: var(--doubt); }
.thread.mixed { stroke-dasharray: 4 3; }
.mixed-date { border-top: 1.5px dashed var(--doubt); }
.plot > .mixed-date { position: absolute; inset-inline: 0; translate: 0 -50%; pointer-events: none; }

/* The mixed pit may be one decade from another, which is 0.5rem. Their boxes mustn't share a pixel. */
.disturbed .column .sample { clip-path: inset(calc(50% - (0.5rem - 1px) / 2) -1px); }

@media (max-width: 40rem) {
  /* Uneven dates have to be given, so each goes under its name, in a taller chart. */
  .disturbed { --leaders: 0.5rem; }
  .disturbed .truth-row { grid-template-columns: 2.7rem 0.8rem 3.1rem 1fr 1.5rem; }
  .disturbed .centuries { height: 34rem; }
  .disturbed .names small { display: table; font: 0.62rem/1 var(--font-sans); background: var(--sheet); }
  .disturbed .year { width: 1.5rem; }
}

@media (forced-colors: active) {
  .column svg { filter: var(--outlined); }
  .popularity { fill: color-mix(in srgb, var(--ware) 30%, Canvas); }

  .swatch {
    forced-color-adjust: none;
    border: 1px solid CanvasText;
    background: color-mix(in srgb, var(--ware) 30%, Canvas);
  }

  .sample { forced-color-adjust: none; --foreground: CanvasText; opacity: 1; }
  .future { background: color-mix(in srgb, Canvas 40%, transparent); }
  li.misplaced { text-decoration: underline wavy; }
}
