.chart { --handle: 1.75rem; --name: 4.5rem; --action: 6.75rem; --row: 2.25rem; }

/* The heads, the swells and the rows share these widths, so that their columns line up. */
.chart-row {
  display: grid;
  grid-template-columns: calc(var(--handle) + var(--name)) 1fr var(--action);
}

.pit-row {
  display: grid;
  grid-template-columns: var(--name) 1fr var(--action);
  align-items: center;
  flex: 1;
  height: var(--row);
}

.rows { position: relative; border-block: 1px solid var(--rule); }
.backdrop { position: absolute; inset: 0; }
.backdrop .plot { grid-column: 2; }

.rows :global(.pits) { position: relative; display: grid; gap: 0; margin: 0; padding: 0; }

.rows :global(.sortable-row) {
  height: var(--row);
  min-height: 0;
  gap: 0;
  padding: 0;
  border: 0;
  background: none;
}

.rows :global(.sortable-row:hover) {
  background: color-mix(in oklab, var(--rule), transparent 70%);
}

.rows :global(.sortable-row.lifted) {
  background: color-mix(in oklab, var(--sheet), transparent 15%);
}

.rows :global(.sortable-handle) {
  box-sizing: border-box;
  width: var(--handle);
  height: var(--row);
  min-width: 0;
  min-height: 0;
  margin: 0;
  padding: calc((var(--row) - 18px) / 2) calc((var(--handle) - 12px) / 2);
}

.doubt {
  position: absolute;
  inset-inline: -0.2rem;
  height: calc(2 * var(--row));
  border: 1.5px dashed var(--doubt);
  border-radius: 0.5rem;
  transition: top 0.3s;
}

.doubt .doubt-mark { position: absolute; top: 50%; left: 0; translate: -55% -50%; }

.pit-label { display: grid; }
.pit-name { font: 600 1.05rem/1.1 var(--font-heading); }
.dated { font-size: 0.68rem; font-weight: 600; line-height: 1; color: var(--lab); }

.pit-action {
  display: flex;
  align-items: center;
  justify-content: end;
  gap: 0.6rem;
  padding-right: 0.2rem;
}

.sample-size {
  font-size: 0.85rem;
  font-variant-numeric: tabular-nums;
  color: var(--muted-foreground);
}

.swell { position: absolute; inset: 0 2%; width: 96%; height: 100%; }
.swell path { fill: var(--ware); opacity: 0.2; transition: d 0.3s; }

.cell > span {
  position: absolute;
  top: 22%;
  height: 56%;
  left: 50%;
  translate: -50%;
  scale: 0.96 1;
  transition: width 0.3s;
}

.bar { min-width: 2px; }
.dent { opacity: 0.55; }

.end-label {
  display: flex;
  align-items: center;
  align-self: end;
  gap: 0.3rem;
  padding-block: 0.2rem;
  font-size: 0.8rem;
  font-weight: 600;
  color: var(--muted-foreground);
}

.finds-label { padding-left: 0.2rem; }

/* The tools take a line of their own before they'd squeeze out the smoothness. */
.chart-foot {
  display: flex;
  flex-wrap: wrap;
  justify-content: end;
  padding-top: 0.4rem;
  align-items: center;
}

.chart-foot .end-label { align-self: start; width: calc(var(--handle) + var(--name)); }

.smoothness {
  display: flex;
  flex: 1 1 15rem;
  align-items: center;
  gap: 0.75rem;
  font-size: 0.85rem;
  padding-inline: 0.5rem;
}

.smoothness progress { flex: 1; min-width: 0; }
.smoothness output { font-weight: 600; font-variant-numeric: tabular-nums; white-space: nowrap; }
.key { display: flex; align-items: center; gap: 0.35rem; color: var(--muted-foreground); }
.key .dent { width: 1.4rem; height: 0.9rem; opacity: 0.9; }
.tools { display: flex; flex-wrap: wrap; justify-content: end; gap: 0.25rem; }

/* The frame takes no room, so that the bars stay in line with their columns. */
.aside {
  margin-top: 0.5rem;
  padding: 0.2rem 0 0.2rem var(--handle);
  border-radius: 0.5rem;
  outline: 2px solid var(--rule);
}

.aside-foot { display: flex; flex-wrap: wrap; align-items: center; justify-content: space-between; }
.aside-foot .end-label { align-self: center; }

@media (max-width: 40rem) {
  .chart { --handle: 1.1rem; --name: 2.9rem; --action: 3.6rem; --row: 2.4rem; }
  .pit-name { font-size: 0.85rem; }
  .pit-action { gap: 0.2rem; padding: 0; }
  .pit-action button { width: 2.1rem; min-width: 0; height: 2.1rem; min-height: 0; padding: 0; }
  .sample-size, .end-label { font-size: 0.68rem; gap: 0.1rem; }
  .dig-word, .end-label :global(svg) { display: none; }
  .smoothness { flex-basis: 0; min-width: 0; }
  .tools { flex-basis: 100%; justify-content: center; }
}

@media (forced-colors: active) {
  .swell { filter: var(--outlined); }
  .swell path { fill: color-mix(in srgb, var(--ware) 30%, Canvas); opacity: 1; }
  .dent, .key .dent { opacity: 1; }
  .smoothness progress { forced-color-adjust: none; border: 1px solid CanvasText; background: none; }
  .smoothness progress::-webkit-progress-bar { background: none; }
  .smoothness progress::-webkit-progress-value { background: CanvasText; }
  .smoothness progress::-moz-progress-bar { background: CanvasText; }
}
