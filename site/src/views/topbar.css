.topbar {
  position: absolute; inset: 0.5rem 0.5rem auto; pointer-events: none;
  display: flex; flex-wrap: wrap; gap: 0.3rem; align-items: center; justify-content: space-between;
}
.gossip {
  margin: 0; padding: 0.4rem 0.9rem; border-radius: 12px;
  color: #ffc2d6; background: #12142add; font: italic 1.05rem var(--handwriting);
}
.helpers { display: flex; gap: 0.3rem; pointer-events: auto; }

button:disabled { opacity: 1; color: #fff6; }

@media (max-width: 700px) {
  .topbar { justify-content: center; }
  .gossip { font-size: 0.9rem; }
}

/* Both counts fit on one line, since a second would hide more of the floor. */
@container office (width < 360px) {
  .gossip { padding-inline: 0.5rem; font-size: 0.8rem; }
  .helpers > .small { padding-inline: 0.5rem; }
}
