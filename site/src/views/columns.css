.column-heads { position: relative; height: 4.25rem; }

.column-head {
  display: flex;
  flex-direction: column;
  align-items: center;
  justify-content: end;
  font-size: 0.8rem;
  font-weight: 600;
  padding-bottom: 0.15rem;
}

.head-jar { width: 2.75rem; height: 2.9rem; }

@media (max-width: 40rem) {
  .column-heads { height: 3rem; }
  .column-head { font-size: 0.56rem; font-weight: 500; letter-spacing: -0.02em; }
  .head-jar { width: 1.8rem; height: 1.95rem; }
}
