@import "stet/look";

@palette { color: #ffc53d }

/* The game happens after sunset, so the page is always dark. */
:root:has(.dark) {
  color-scheme: dark;
  --background: #120f28;
  --foreground: #f8f1e4;
  --card: #1d183c;
  --popover: #272050;
  --muted: #272050;
  --accent: #342b63;
  --secondary: #342b63;
  --muted-foreground: #b6aed3;
  --border: #372f63;
  --input: #8a81ba;
  --right: #ffc53d;
  --wrong: #ff6088;
  --money: #6fe0b0;
  --radius: 10px;
  --font-size: 15px;
  --font-heading: "Iowan Old Style", "Palatino Linotype", Georgia, serif;
}

.page { max-width: 1320px; margin-inline: auto; padding: 0 1rem 3rem; }

.masthead {
  display: flex;
  flex-wrap: wrap;
  align-items: center;
  gap: 0.5rem 1rem;
  padding-block: 0.6rem;
}

.masthead hgroup { display: flex; flex: 1; flex-wrap: wrap; align-items: baseline; gap: 0 1rem; }
.masthead h1 { margin: 0; color: var(--right); font-size: 1.7rem; font-style: italic; }
.masthead p { margin: 0; }

.figure { display: flex; align-items: baseline; gap: 0.5rem; white-space: nowrap; }
.figure small { color: var(--muted-foreground); }
.figure strong { font-size: 1.35rem; font-variant-numeric: tabular-nums; }
.cash strong { min-width: 6.5ch; color: var(--money); }

.premise {
  position: absolute;
  top: 17%;
  width: 100%;
  margin: 0;
  padding-inline: 1rem;
  font: italic clamp(0.85rem, 2vw, 1.6rem) / 1.15 var(--font-heading);
  text-align: center;
  text-shadow: 0 1px 8px #15123a;
}

.stage {
  position: relative;
  overflow: hidden;
  border: 1px solid var(--border);
  border-radius: 14px;
  background: var(--card);
}

.desk {
  display: grid;
  grid-template-columns: minmax(0, 1fr) 23rem;
  align-items: start;
  gap: 1.25rem;
  margin-top: 0.6rem;
}

.desk > aside { display: grid; grid-template-columns: minmax(0, 1fr); gap: 0.75rem; }

.panel {
  display: grid;
  grid-template-columns: minmax(0, 1fr);
  gap: 0.65rem;
  padding: 0.8rem 0.9rem 0.9rem;
  border: 1px solid var(--border);
  border-radius: 14px;
  background: var(--card);
}

.panel h2 { margin: 0; font-size: 1.3rem; line-height: 1.2; }

.desk [role="tabpanel"] { margin: 0; padding: 0; }
.lead { margin: 0; padding-block: 0.5rem; color: var(--muted-foreground); }

@media (width >= 700px) {
  .compact td { padding: 2px 4px; }
  .compact th { height: auto; padding: 0.2rem 4px; }
}

@media (width < 1000px) {
  /* Nothing is left under the board's prompt or the evening's button, which both stay in sight. */
  :root { scroll-padding-block: 4rem 4.5rem; }
  .page { padding-bottom: 5rem; }

  .desk { grid-template-columns: minmax(0, 1fr); }
  .masthead { justify-content: space-between; gap: 0.2rem 0.5rem; }
  .masthead hgroup { flex-basis: 100%; }
}

@media (width < 700px) {
  .page { padding-inline: 0.75rem; }
  .figure { flex-direction: column; gap: 0; line-height: 1.15; }
  .premise { top: 0.9rem; }
  .desk [role="tablist"] { flex-wrap: wrap; gap: 0; justify-content: space-between; font-size: 0.9rem; }
}

dialog.help { width: min(40rem, 100% - 2rem); max-width: none; }
