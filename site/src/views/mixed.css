.fifty { display: grid; gap: 0.15rem; }
.band { display: flex; height: 0.7rem; border-radius: 2px; overflow: hidden; }
.band span { background: var(--ware); }
.note { white-space: nowrap; }

@media (forced-colors: active) {
  .band span { forced-color-adjust: none; box-shadow: inset 0 0 0 1px CanvasText; }
}
