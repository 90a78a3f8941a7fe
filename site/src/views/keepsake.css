.ending { position: absolute; bottom: 0.6rem; left: 50%; translate: -50%; display: flex; gap: 0.5rem; }

/* This leaves room for the zoom buttons. */
@media (max-width: 900px) {
  .ending { left: 0.5rem; translate: none; }
}

@container office (width < 360px) {
  .ending { gap: 0.3rem; }
  .ending > button { padding-inline: 0.45rem; }
}

.keepsake {
  display: flex; flex-direction: column; gap: 0; width: min(19.5rem, 100vw); max-width: none;
  padding: 0 0.7rem; border: 0; overflow: hidden; background: #12132a;
}
.keepsake::backdrop { background: none; backdrop-filter: none; }

article {
  flex: 0 1 auto; max-height: 100dvh; margin: 0 0 1rem; padding: 1.4rem 0.9rem; overflow: auto; scrollbar-width: thin;
  color: var(--ink); background: var(--paper); outline: 0; animation: unroll 3s ease-in-out;
}
@keyframes unroll { from { max-height: 0; } }

h2 { margin: 0; color: #b01d58; font: italic bold 1.6rem var(--handwriting); text-align: center; }
.tally { margin: 0.4rem 0 1rem; font: 0.72rem var(--typewriter); text-align: center; text-wrap: balance; }
section { position: relative; padding: 0.9rem 0; border-top: 2px dashed #2b243840; break-inside: avoid; }

/* The drawing lies beside the picture in its reply. */
.sent { position: absolute; top: 2.3rem; width: 48%; }
.received { --picture-width: 48%; --picture-side: end; }

.last-words { font: italic 1.15rem/1.4 var(--handwriting); }
.signature { margin-top: 0.8rem; color: #b01d58; text-align: right; }

.keepsake > footer {
  display: flex; flex: none; flex-wrap: wrap; gap: 0.7rem 0.5rem; justify-content: center;
  position: relative; inset: auto; margin: -1.2rem -0.4rem 0; padding: 0 0 0.7rem; background: none;
}

footer > p { width: 100%; margin: 0; font-size: 0.8rem; line-height: 1.2; text-align: center; text-wrap: balance; }

/* This is the rest of the roll. */
footer::before {
  content: ""; width: 100%; height: 1.8rem; border-radius: 0.5rem / 0.9rem;
  background: linear-gradient(#b9ae98, #fffaf0 35%, #e4dac6 65%, #7d7466); box-shadow: 0 -4px 10px #0005;
}

@media print {
  .keepsake { position: absolute; inset: 0 0 auto !important; display: block; margin: 0 auto !important; overflow: visible; background: none; }
  article { max-height: none; overflow: visible; animation: none; print-color-adjust: exact; }
  .keepsake > footer { display: none; }
}
