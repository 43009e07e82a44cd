h2 :global(svg) { color: var(--lab); }
.remedies { --gap: 0.35rem; }
.laboratory:focus { outline: none; }

form { display: grid; grid-template-columns: 1fr 1fr auto; align-items: center; gap: 0.35rem; }
select { width: 100%; min-width: 0; padding-left: 0.5rem; }
form button { align-self: stretch; height: auto; }

.verdict { font: 600 1.15rem var(--font-heading); color: var(--lab); }
