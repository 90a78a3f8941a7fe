.dialer {
  position: absolute; bottom: 3.7rem; left: 50%; translate: -50%; width: max-content; max-width: calc(100% - 1rem);
  display: grid; grid-template-columns: minmax(0, auto) auto auto; gap: 0.2rem 0.8rem; align-items: center;
  padding: 0.5rem 0.5rem 0.5rem 1rem; white-space: nowrap;
  border: 1px solid #ff6f9f88; border-radius: 12px; background: #12142af4; box-shadow: 0 6px 24px #000a;
}
strong { font: bold 1.05rem var(--typewriter); }
small { display: block; overflow: hidden; text-overflow: ellipsis; }
p { grid-column: 1 / -1; margin: 0; color: #ffd9a0; font-size: 0.8rem; line-height: 1.2; white-space: normal; }
