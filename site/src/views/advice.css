.advice-row { display: flex; align-items: center; gap: 0.5rem; }

/* The sizes are fixed so that the button stays under the pointer as the hint changes. */
.advice-row p { flex: 1; min-height: 3lh; }
.advice-row button { flex: none; width: 7rem; }
