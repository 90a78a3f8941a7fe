aside { display: flex; flex-direction: column; width: 19.5rem; background: #12132a; border-left: 1px solid #ffffff14; }

header {
  z-index: 1; display: grid; gap: 0.55rem; padding: 0.8rem 1rem;
  color: var(--ink); background: linear-gradient(#d9cdb4, #bfb197);
  border-bottom: 7px solid #37303a; border-radius: 0 0 12px 12px; box-shadow: 0 8px 14px #0008;
}
h1 { margin: 0; color: inherit; font: italic bold 1.35rem/1.1 var(--handwriting); }
.display {
  min-height: 3.3rem; margin: 0; padding: 0.5rem 0.65rem; border-radius: 6px;
  color: var(--glow); background: #0c2018; box-shadow: inset 0 2px 6px #000;
  font: 0.8rem/1.4 var(--typewriter); text-shadow: 0 0 8px #3dff8a88;
}

.roll { display: flex; gap: 0.6rem; align-items: center; font: bold 0.8rem var(--typewriter); white-space: nowrap; }
progress { flex: 1; min-width: 0; height: 0.7rem; border: 0; outline: 2px solid #4d4550; border-radius: 4px; background: #4d4550; }
progress::-webkit-progress-bar { height: 100%; background: none; }
progress::-webkit-progress-value { border-radius: 2px; background: var(--paper); }
progress::-moz-progress-bar { border-radius: 2px; background: var(--paper); }

ol { flex: 1; margin: 0; padding: 0 0.9rem 1rem; list-style: none; overflow: auto; scrollbar-width: thin; }
li {
  margin: 0; padding: 0.9rem 1rem; color: var(--ink); background: var(--paper);
  border-bottom: 2px dashed #2b243840; overflow: hidden;
}
li:first-child { animation: print 1.1s steps(22); }
@keyframes print { from { margin-top: -22rem; } }

.uses { display: flex; flex-wrap: wrap; gap: 0.3rem 0.5rem; align-items: center; margin-top: 0.4rem; }
.uses button { width: auto; color: #a3245a; font: 0.7rem var(--typewriter); }
.uses .trace { min-width: calc(8ch + 1rem); text-align: center; padding: 0.25rem 0.4rem; border: 1px solid; border-radius: 6px; font-weight: bold; }
.relight { text-decoration: underline; }
.uses .shown { color: #1b6b3c; }

@media (max-width: 700px), (max-height: 480px) {
  aside { width: min(19.5rem, 36vw); --picture-width: min(9rem, 100%); }
  header { gap: 0.35rem 0.7rem; padding: 0.45rem 0.7rem; border-bottom-width: 4px; }
  h1 { font-size: 1rem; }
  .display { min-height: 2.5rem; padding: 0.25rem 0.5rem; font-size: 0.7rem; }
  progress { width: 0; }
  ol { padding-inline: 0.5rem; }
  li { padding: 0.5rem 0.7rem; }
}

/* On a small phone on its side, a page is narrower than its longest words. */
@media screen and (max-width: 600px) and (orientation: landscape) {
  .uses button { max-width: 100%; }
  li :global(.lunch h2) { font-size: 0.85rem; }
}

/* An upright phone has the tray below the floor. */
@media screen and (max-width: 700px) and (orientation: portrait) {
  aside { width: auto; min-height: 0; border: 0; }
  header { grid-template-columns: auto 1fr; }
  .display { order: 1; grid-column: 1 / -1; }
  ol { flex: 0 1 12rem; display: flex; gap: 0.5rem; padding: 0 0.7rem 0.4rem; }
  li { flex: 0 0 88%; overflow: auto; }
  li :global(.love-note) { --picture-width: 7.5rem; grid-template-columns: auto 1fr; gap: 0.3rem 0.7rem; }
  li :global(.love-note .note) { font-size: 0.85rem; }

  /* The buttons stay in sight, in one row, while a long note scrolls behind them. */
  .uses { position: sticky; bottom: -0.5rem; margin: 0 0 -0.5rem; padding-block: 0.3rem; background: var(--paper); }
  @keyframes print { from { margin-left: -88%; } }
}

/* A short one has less room for a page, so its buttons scroll too, and a whole picture still fits. */
@media screen and (max-height: 553px) and (orientation: portrait) {
  li :global(.love-note) { --picture-width: clamp(4rem, 100dvh - 24rem, 7.5rem); }
  .uses { position: static; }
}

@media screen and (max-width: 359px) {
  .uses button { font-size: 0.62rem; }
}

@media print {
  aside { display: block; width: 19.5rem; margin: 0 auto; background: none; print-color-adjust: exact; }
  header { box-shadow: none; }
  ol { overflow: visible; }
  li { break-inside: avoid; }
  li:first-child { animation: none; }
  .uses { display: none; }
}
