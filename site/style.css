@import "stet/look";

@palette { color: #a8481f; gray: warm }

/* This sheet has the colors and the frame. Each view's own styles are next to it, in src/views. */
:root {
  --font-heading: "Iowan Old Style", "Palatino Linotype", Palatino, Georgia, "Liberation Serif", serif;
  --paper: light-dark(#f6eedf, #1d1814);
  --sheet: light-dark(#fffbf2, #29221c);
  --rule: light-dark(#e2d5bd, #453a2f);
  --secondary: light-dark(#f5ebd8, #342b22);
  --accent: light-dark(#f2e7d1, #352c23);
  --dent: light-dark(#b3202c, #ff8a8a);
  --doubt: light-dark(#94650a, #e3b455);
  --lab: light-dark(#2d6485, #86bddd);
}

.ware-zigzag { --ware: #cb6232; --motif: url(#motif-zigzag); }
.ware-cord { --ware: #d39b26; --motif: url(#motif-cord); }
.ware-dotted { --ware: #7c9542; --motif: url(#motif-dotted); }
.ware-wave { --ware: #2c918b; --motif: url(#motif-wave); }
.ware-lattice { --ware: #5175b0; --motif: url(#motif-lattice); }
.ware-ringed { --ware: #9d5c92; --motif: url(#motif-ringed); }
.ware-comb { --ware: #8d6b52; --motif: url(#motif-comb); }

h1, h2, p { margin: 0; }
html, body { background: var(--paper); }

.masthead {
  position: relative;
  display: flex;
  flex-wrap: wrap;
  align-items: center;
  gap: 0.1rem 1rem;
  max-width: 78rem;
  margin-inline: auto;
  padding: 0.6rem 1.25rem;
}

.masthead h1 { font-size: 1.75rem; line-height: 1.15; flex: 1 0 auto; }
.masthead p { flex-basis: 100%; font-size: 0.9rem; }
.masthead .row { --gap: 0.4rem; }
.masthead .row > button { background: var(--sheet); }

.desk {
  display: grid;
  grid-template-columns: minmax(0, 1fr) 20rem;
  align-items: start;
  gap: 1rem;
  max-width: 78rem;
  margin-inline: auto;
  padding: 0.75rem 1.25rem 1.5rem;
}

.sheet {
  background: var(--sheet);
  border: 1px solid var(--rule);
  border-radius: 0.75rem;
  padding: 0.75rem 1rem;
}

.margin { display: grid; gap: 0.6rem; font-size: 0.875rem; line-height: 1.4; }
.margin > button:not(.primary) { background: var(--sheet); border: 1px solid var(--rule); }
.margin .sheet { display: grid; gap: 0.45rem; }

.margin h2 {
  display: flex;
  align-items: center;
  gap: 0.4rem;
  font: 700 1.15rem/1.2 var(--font-heading);
}

/* The chart and the help's examples both have bars and dents. */
.bar { background: var(--ware); border-radius: 2px; }
.dent { background: repeating-linear-gradient(135deg, var(--dent) 0 1px, transparent 1px 5px); }

/* A tip lies over its neighbors, so the mouse has to go through it to them. */
.tip { pointer-events: none; }

.doubt-mark {
  display: grid;
  place-items: center;
  width: 1.15rem;
  height: 1.15rem;
  border-radius: 50%;
  background: var(--doubt);
  color: var(--sheet);
  font: 700 0.75rem/1 var(--font-sans);
}

/* Both charts put a style's things in a column that can slide sideways. */
.plot { position: relative; align-self: stretch; }

.column {
  position: absolute;
  inset-block: 0;
  width: calc(100% / 7);
  transition: left 0.6s ease-in-out;
}

@media (max-width: 60rem) {
  /* The diary sticks to the bottom of the window, and the focus has to stay clear of it. */
  html { scroll-padding-bottom: 7rem; }

  .desk {
    display: flex;
    flex-direction: column;
    align-items: stretch;
    gap: 0.5rem;
    padding: 0.5rem 0.5rem 1.5rem;
  }

  .margin { display: contents; }
  .sheet { padding: 0.6rem; }
  .masthead { padding-inline: 0.75rem; row-gap: 0.4rem; }
}

/* A contrast theme erases backgrounds, so each mark that is one opts out, and takes the theme's ink.
   Shape then tells them apart: bars are solid, dents are hatched, and swells are outlined. */
@media (forced-colors: active) {
  /* Unlike a stroke, this draws nothing where a swell has no width. */
  :root { --outlined: drop-shadow(1px 0 CanvasText) drop-shadow(-1px 0 CanvasText); }

  .bar { forced-color-adjust: none; background: CanvasText; }

  .dent {
    forced-color-adjust: none;
    background: repeating-linear-gradient(135deg, CanvasText 0 1.5px, transparent 2px 6px);
  }
}

@media (prefers-reduced-motion: reduce) {
  *, ::before, ::after { animation: none !important; transition: none !important; }
}
