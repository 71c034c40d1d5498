.offers { display: flex; flex-wrap: wrap; align-items: center; gap: 0.2rem; }
.ask { flex: 1; padding-inline: 0.5rem; border: 1px solid #a88d52; background: #fffaea; }
.ask:hover { border-color: var(--ink); }
.price { color: var(--muted-foreground); font-size: 0.8rem; line-height: 1.3; }
.shrug { font-size: 0.87rem; font-style: italic; }
.shrug:empty { position: absolute; }
