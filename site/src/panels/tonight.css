h2 small { color: var(--muted-foreground); font-size: 1rem; font-weight: 400; }
p { margin: 0; font-size: 0.92rem; line-height: 1.35; }

.gig {
  display: flex;
  align-items: center;
  gap: 0.7rem;
  padding: 0.55rem 0.7rem;
  border: 1.5px dashed #6fe0b077;
  border-radius: 10px;
  cursor: pointer;
}

.gig.booked { border-style: solid; border-color: var(--money); background: #6fe0b01a; }
.gig span { flex: 1; line-height: 1.3; }
.gig b { color: var(--money); font-size: 1.1rem; }

small { color: var(--muted-foreground); font-weight: 400; }
:is(.gig, li) small { display: block; font-size: 0.82rem; }

/* While it's empty it takes no room, but stays where a screen reader will notice it change. */
.obstacle, .set-aside { color: var(--right); }
:is(.obstacle, .set-aside):empty { position: absolute; }

.lessons, .places { display: grid; gap: 0.35rem; margin: 0; padding: 0; list-style: none; outline: none; }
:is(.lessons, .places):empty { display: none; }

li {
  display: flex;
  align-items: center;
  justify-content: space-between;
  margin: 0;
  padding-inline-start: 0.6rem;
  border-inline-start: 3px solid #9d8cf5;
  line-height: 1.25;
}

.places li { border-color: var(--money); }

.buttons { display: flex; flex-wrap: wrap; gap: 0.5rem; }
.buttons button { flex: auto; padding-inline: 0.6rem; }
.start { display: flex; flex-basis: 100%; }

/* This panel is far below the board here, so its main button stays at the foot of the window. */
@media (width < 1000px) {
  .start {
    position: fixed;
    inset: auto 0 0;
    z-index: 5;
    padding: 0.5rem 0.75rem max(0.5rem, env(safe-area-inset-bottom));
    border-top: 1px solid var(--border);
    background: var(--card);
  }
}
