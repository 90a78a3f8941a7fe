p { margin: 0; }
.love-note { display: grid; gap: 0.6rem; align-content: start; }
.sender {
  display: flex; justify-content: space-between; grid-column: 1 / -1;
  font: 0.68rem var(--typewriter); letter-spacing: 0.08em; text-transform: uppercase; opacity: 0.75;
}
.picture { width: var(--picture-width, 13.5rem); justify-self: var(--picture-side, center); }
.note { font: italic 1rem/1.3 var(--handwriting); }

.lunch { font: 0.78rem/1.6 var(--typewriter); }
.lunch h2 {
  margin: 0.4rem 0; padding: 0.3rem; rotate: -1.5deg; color: var(--paper); background: var(--ink);
  font: 900 1.05rem/1.2 var(--font-sans); letter-spacing: 0.03em; text-align: center; text-transform: uppercase;
}
.dish { display: flex; justify-content: space-between; border-bottom: 1px dotted; }
.small-print { margin-top: 0.5rem; font-size: 0.68rem; text-align: center; }
