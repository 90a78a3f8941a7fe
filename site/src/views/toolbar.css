.toolbar {
  position: absolute; bottom: 0.5rem; left: 50%; translate: -50%;
  display: flex; gap: 2px; padding: 4px;
  border: 1px solid #ffffff1c; border-radius: 12px; background: #12142aee;
}
button[aria-pressed="true"] { color: var(--glow); background: #5dff9a22; }
.nib { width: var(--size); height: var(--size); border-radius: 50%; background: currentColor; }
.nib-broad { --size: 16px; }
.nib-felt { --size: 9px; }
.nib-fine { --size: 4px; }

/* This leaves room for the zoom buttons. */
@media (max-width: 900px) {
  .toolbar { left: 0.5rem; translate: none; padding: 2px; }
  button { gap: 0.25rem; padding-inline: 0.4rem; font-size: 0.8rem; }
}

@container office (width < 360px) {
  .toolbar { left: 0.25rem; }
  button { gap: 0.15rem; padding-inline: 0.15rem; font-size: 0.75rem; }
}
