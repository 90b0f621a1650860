.map {
  position: relative;
  grid-area: map;
  container-type: size;
  aspect-ratio: 1200 / 740;
  overflow: hidden;
  border-radius: 12px;
}

.periods { position: absolute; top: 0.6rem; left: 0.6rem; }
.picture { position: relative; width: 100cqw; }
.network { position: absolute; inset: 0; width: 100%; user-select: none; }

.banners { position: absolute; top: 0.6rem; right: 0.6rem; display: flex; gap: 0.4rem; }
.banner { display: flex; align-items: center; gap: 0.6rem; margin: 0; padding: 0.3rem 0.7rem; border-radius: 8px; background: #12172add; font-size: 0.82rem; }
.previewing { color: var(--planned); }

@media (width < 640px) {
  .map { aspect-ratio: 1; }
  .banners { inset: auto auto 0.6rem 0.6rem; flex-direction: column; align-items: start; }
  .banner { font-size: 0.72rem; }
}
