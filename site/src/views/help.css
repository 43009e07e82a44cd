.guide { display: grid; gap: 0.75rem; font-size: 0.9rem; }
h2 { font: 700 1.4rem var(--font-heading); outline: none; }
ol { display: grid; gap: 0.4rem; margin: 0; padding-left: 1.25rem; }
li { margin: 0; }

.examples {
  display: grid;
  grid-template-columns: 1fr 1fr;
  gap: 1.5rem;
  padding: 0.75rem 1.5rem 0.5rem;
  border-radius: 0.5rem;
  background: var(--paper);
}

figure { display: grid; align-content: start; justify-items: center; gap: 3px; margin: 0; }
figcaption { margin-top: 0.25rem; font-size: 0.8rem; text-align: center; }
.bar { height: 0.75rem; margin-inline: auto; }
