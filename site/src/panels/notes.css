li { display: grid; grid-template-columns: 1rem 1fr; gap: 0.5rem; font-size: 0.82rem; line-height: 1.35; }
span { color: var(--foreground); }

.tone-good { color: var(--gain); }
.tone-warning { color: var(--strained); }
.tone-bad { color: var(--full); }
.tone-plain { color: var(--lamp); }
