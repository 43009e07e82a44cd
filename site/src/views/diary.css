.days { display: grid; grid-auto-flow: column; grid-auto-columns: 1fr; gap: 3px; }
.day { height: 0.8rem; border-radius: 2px; transition: background 0.3s; }
.free { background: #d9a441; }
.kept_for_test { background: var(--lab); }
.dug, .tested { background: var(--rule); }

.sieve {
  --mesh: light-dark(#0000001a, #ffffff14);
  display: flex;
  align-items: center;
  justify-content: space-evenly;
  height: 4rem;
  padding-inline: 0.4rem;
  border: 4px solid light-dark(#b78d5c, #6b4f30);
  border-radius: 2rem;
  background:
    linear-gradient(var(--mesh) 1px, transparent 0) 0 0 / 5px 5px,
    linear-gradient(90deg, var(--mesh) 1px, transparent 0) 0 0 / 5px 5px,
    var(--paper);
}

.sieve:has(.sherd) { animation: shake 0.4s; }

.sherd {
  width: 2.7rem;
  height: 2.7rem;
  filter: drop-shadow(0 1px 1px #0005);
  animation: land 0.35s backwards;
}

#latest-finds { min-height: 2lh; }

.empty-sieve {
  padding: 0.1rem 0.6rem;
  border-radius: 1rem;
  background: var(--paper);
  color: var(--muted-foreground);
}

/* Under the chart, the diary sticks to the bottom of the window, so that each dig can be seen. */
@media (max-width: 60rem) {
  section.sheet.diary {
    position: sticky;
    bottom: 0.4rem;
    z-index: 1;
    grid-template-columns: minmax(0, 2fr) minmax(0, 3fr);
    align-items: center;
    gap: 0.1rem 0.6rem;
    padding-block: 0.4rem;
    box-shadow: 0 2px 12px #0003;
  }

  .days { gap: 1px; }
  .sieve { grid-area: 1 / 2 / 3; height: 2.75rem; border-width: 3px; }
  .sherd { width: 1.8rem; height: 1.8rem; }
  #latest-finds { grid-column: 1 / -1; min-height: 0; font-size: 0.78rem; }
}

@media (forced-colors: active) {
  .day { forced-color-adjust: none; border: 1px solid CanvasText; background: none; }
  .free { background: CanvasText; }
  .kept_for_test { background: Highlight; border-radius: 50%; }
}

@keyframes shake { 20%, 60% { translate: -3px; } 40%, 80% { translate: 3px; } }
@keyframes land { from { opacity: 0; translate: 0 -1rem; scale: 1.4; } }
