.transport {
  display: flex;
  flex-wrap: wrap;
  align-items: center;
  gap: 0.5rem;
  min-height: 3.6rem;
  padding: 0.3rem 0.6rem;
  outline: none;

  /* Its buttons move when the music starts, and the browser would scroll the page to follow one. */
  overflow-anchor: none;
}

.caption { flex: 1; margin: 0 0.4rem; font-weight: 600; line-height: 1.25; }
.end { margin-inline-start: auto; }

/* The roll has a line of its own here. Room is kept for it under a touch screen's larger buttons, so
   that a solo doesn't move the board. */
@media (width < 800px) {
  .transport { align-content: center; row-gap: 0.25rem; min-height: 5.7rem; }
}

/* Here the buttons may take two lines, and a solo's caption three. */
@media (width < 480px) {
  .transport { min-height: 6.7rem; }
}
