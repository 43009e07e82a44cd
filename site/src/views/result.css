.result:focus { outline: none; }
@media (max-width: 60rem) { .result { order: -1; } }

.score { display: flex; align-items: center; gap: 0.6rem; }
.score strong { font: 700 3rem/1 var(--font-heading); color: var(--primary-text); }
