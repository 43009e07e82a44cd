.timeline { display: flex; align-items: center; gap: 0.75rem; padding-bottom: 0.25rem; }
.timeline button { flex: none; width: 5.75rem; }
.timeline input { flex: 1; min-width: 0; }

#year {
  font: 700 1.25rem var(--font-heading);
  font-variant-numeric: tabular-nums;
  white-space: nowrap;
}

.trends { display: grid; grid-template-columns: repeat(3, 1fr); text-align: center; }
.trend { display: grid; }
.trend small { color: var(--muted-foreground); }

.stand {
  display: flex;
  align-items: end;
  justify-content: center;
  height: 6.25rem;
  margin-bottom: 0.3rem;
  border-bottom: 2px solid var(--rule);
}

.model { aspect-ratio: 60 / 64; transition: height 0.3s linear; animation: appear 0.4s; }

.gossip { min-height: 2lh; font: italic 1rem/1.3 var(--font-heading); text-align: center; }

@keyframes appear { from { opacity: 0; } }
