.dialer {
  position: absolute; bottom: 3.7rem; left: 50%; translate: -50%; max-width: calc(100% - 1rem);
  display: flex; gap: 0.8rem; align-items: center; padding: 0.5rem 0.5rem 0.5rem 1rem; white-space: nowrap;
  border: 1px solid #ff6f9f88; border-radius: 12px; background: #12142af4; box-shadow: 0 6px 24px #000a;
}
strong { font: bold 1.05rem var(--typewriter); }
.dialer > div { min-width: 0; }
small { display: block; overflow: hidden; text-overflow: ellipsis; }
