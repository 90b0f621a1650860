.notice { display: flex; flex-basis: 100%; align-items: center; gap: 0.5rem; padding-block: 0.3rem; }
p { flex: 1; margin: 0; }
