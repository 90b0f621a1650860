.map { position: relative; grid-area: map; overflow: hidden; border-radius: 12px; }
.periods { position: absolute; top: 0.6rem; left: 0.6rem; }
.network { position: absolute; inset: 0; width: 100%; user-select: none; will-change: transform; }
