.dialer {
  position: absolute; bottom: 4rem; left: 50%; translate: -50%; width: max-content; max-width: calc(100% - 1rem);
  display: grid; grid-template-columns: auto auto auto; gap: 0.2rem 0.8rem; align-items: center;
  padding: 0.5rem 0.5rem 0.5rem 1rem; white-space: nowrap;
  border: 1px solid #ff6f9f88; border-radius: 12px; background: #12142af4; box-shadow: 0 6px 24px #000a;
}
strong { font: bold 1.05rem var(--typewriter); }

/* The department is cut short where there's little room, but the number never is. */
small { display: -webkit-box; -webkit-box-orient: vertical; -webkit-line-clamp: 1; overflow: hidden; white-space: normal; word-break: break-all; }
p { grid-column: 1 / -1; margin: 0; color: #ffd9a0; font-size: 0.8rem; line-height: 1.2; white-space: normal; }

/* The widths are fixed, so that a second press of the pencil's button can't land on another. */
.choices { display: flex; gap: 0.4rem; align-items: center; }
.choices > * { padding-inline: 0; line-height: 1.1; text-align: center; white-space: normal; }
.call { width: 8.3rem; }
.pencil { width: 7rem; }

/* The card keeps to one row, since a second would hide the picked machine on a phone. */
@media (max-width: 900px) {
  .dialer { bottom: 3.7rem; column-gap: 0.25rem; padding-inline: 0.5rem 0; }
  strong { font-size: 0.95rem; }
  .choices { gap: 0.25rem; }
  .choices > * { font-size: 0.8rem; }
  .choices :global(svg) { display: none; }
  .call { width: 5.1rem; }
  .pencil { width: 4.1rem; }
}

@container office (width < 360px) {
  .dialer { max-width: calc(100% - 0.5rem); }
  .dialer > button { width: 2.25rem; min-width: 0; }
}
