.chart { --handle: 1.75rem; --name: 4.5rem; --action: 7.5rem; --row: 2.25rem; }

/* The heads, the swells and the rows share these widths, so that their columns line up. */
.chart-row { display: grid; grid-template-columns: calc(var(--handle) + var(--name)) 1fr var(--action); }
.pit-row { display: grid; grid-template-columns: var(--name) 1fr var(--action); align-items: center; flex: 1; height: var(--row); }

.rows { position: relative; border-block: 1px solid var(--rule); }
.backdrop { position: absolute; inset: 0; }
.backdrop .plot { grid-column: 2; }

.rows :global(.pits) { position: relative; display: grid; gap: 0; margin: 0; padding: 0; }
.rows :global(.sortable-row) { height: var(--row); min-height: 0; gap: 0; padding: 0; border: 0; background: none; }
.rows :global(.sortable-row:hover) { background: color-mix(in oklab, var(--rule), transparent 70%); }
.rows :global(.sortable-row.lifted) { background: color-mix(in oklab, var(--sheet), transparent 15%); }

.rows :global(.sortable-handle) {
  box-sizing: border-box;
  width: var(--handle);
  height: var(--row);
  min-width: 0;
  min-height: 0;
  margin: 0;
  padding: calc((var(--row) - 15px) / 2) calc((var(--handle) - 10px) / 2);
}

.pit-name { font: 600 1.05rem var(--font-heading); }

.swell { position: absolute; inset: 0 2%; width: 96%; height: 100%; }
.swell path { fill: var(--ware); opacity: 0.2; transition: d 0.3s; }

.cell > span { position: absolute; top: 22%; height: 56%; left: 50%; translate: -50%; scale: 0.96 1; transition: width 0.3s; }
.bar { background: var(--ware); border-radius: 2px; min-width: 2px; }
.dent { background: repeating-linear-gradient(135deg, var(--dent) 0 1px, transparent 1px 5px); opacity: 0.55; }

.end-label {
  display: flex;
  align-items: center;
  align-self: end;
  gap: 0.3rem;
  padding-block: 0.2rem;
  font-size: 0.8rem;
  font-weight: 600;
  color: var(--muted-foreground);
}

.chart-foot { padding-top: 0.4rem; align-items: center; }
.chart-foot .end-label { align-self: start; }

.smoothness { display: flex; align-items: center; gap: 0.75rem; font-size: 0.85rem; padding-inline: 0.5rem; }
.smoothness progress { flex: 1; min-width: 0; }
.smoothness output { font-weight: 600; font-variant-numeric: tabular-nums; white-space: nowrap; }
.key { display: flex; align-items: center; gap: 0.35rem; color: var(--muted-foreground); }
.key .dent { width: 1.4rem; height: 0.9rem; opacity: 0.9; }
