@import "stet/look";
@palette { color: #ff7aa8; gray: cool }

:root {
  --glow: #7dffab;
  --blush: #ff6f9f;
  --paper: #f6efdf;
  --ink: #2b2438;
  --typewriter: ui-monospace, "DejaVu Sans Mono", Menlo, Consolas, monospace;
  --handwriting: Georgia, "Iowan Old Style", "Times New Roman", serif;
}

html, body { height: 100%; overflow: hidden; background: #0b0c18; }
main { position: fixed; inset: 0; display: flex; }

.office { position: relative; flex: 1; min-width: 0; min-height: 0; overflow: hidden; container: office / inline-size; }
.office canvas { position: absolute; inset: 0; width: 100%; height: 100%; touch-action: none; cursor: crosshair; }
.office canvas.moving { cursor: grab; }
.name-tag {
  position: absolute; translate: -50% -135%; padding: 0.05rem 0.45rem; border-radius: 1rem; pointer-events: none;
  color: var(--ink); background: #ffd9a0; font: italic bold 0.8rem var(--handwriting);
}
.crosshair {
  position: absolute; width: 17px; height: 17px; translate: -50% -50%; pointer-events: none; filter: drop-shadow(0 0 1px black);
  background: linear-gradient(white 0 0) center / 100% 2px no-repeat, linear-gradient(white 0 0) center / 2px 100% no-repeat;
}
.key-help {
  position: absolute; inset: auto 0.5rem 3.7rem; width: fit-content; margin: 0 auto; padding: 0.2rem 0.7rem; pointer-events: none;
  border-radius: 12px; background: #12142add; font: 0.75rem var(--typewriter);
}
.no-gpu { position: absolute; inset: 45% 0 auto; text-align: center; }

@media (max-width: 700px) and (orientation: portrait) {
  main { flex-direction: column; }

  /* In any less, a card would hide the machine in the middle of the view. */
  .office { min-height: min(17.5rem, 65%); }
}

/* The keepsake is printed if it's open, and otherwise the tray. */
@media print {
  html, body, main, .office { position: static; display: block; height: auto; overflow: visible; background: white; }
  main:has(dialog) > :not(.office), .office > :not(dialog) { display: none !important; }
}
