.books { grid-area: books; --background: var(--card); }
.books > header { flex-wrap: wrap; }
.sums { color: var(--muted-foreground); }
.sums b { color: var(--foreground); }
small { display: block; margin-top: 0.6rem; color: var(--muted-foreground); }
