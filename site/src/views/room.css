/* Everything in the room is measured in figures, so that a door and twelve members always fit. */
.room {
  --figure: calc(100cqw / 14);
  --floor: calc(var(--figure) * 0.55);
  position: relative;
  height: calc(var(--figure) * 2.45);
  overflow: hidden;
  background:
    repeating-linear-gradient(90deg, #0000 0 14px, #ffffff08 14px 28px),
    linear-gradient(#241730, #463050);
}

.wall { position: absolute; inset: 0 0 var(--floor); color: var(--wallpaper, #3f6f5c); }
.wall :global(svg) { display: block; width: 100%; height: 100%; }

.door {
  position: absolute;
  left: calc(var(--figure) * 0.25);
  bottom: var(--floor);
  width: calc(var(--figure) * 1.27);
}

.door :global(svg) { display: block; }
.door :global(.leaf) { transform-origin: 13px 0; transition: scale 0.4s 0.2s; }
.door-open :global(.leaf) { scale: 0.1 1; }

ol { margin: 0; padding: 0; list-style: none; }

li {
  --across: calc(1.85 + var(--seat));
  --up: 0;
  position: absolute;
  left: 0;
  bottom: 4px;
  width: var(--figure);
  margin: 0;
  display: grid;
  grid-template-columns: 100%;
  justify-items: center;
  translate: calc(var(--figure) * var(--across)) calc(var(--figure) * var(--up) * -1);
  transition: translate 0.7s 0.3s ease-in-out;
}

li :global(.figure) { width: 100%; transform-origin: 50% 100%; transition: filter 0.2s; }

/* A name grows with the browser's font only until it would cover the next one. */
.name {
  --least: clamp(10.4px, var(--figure) * 0.25, 0.65rem);
  padding: 0 0.6em;
  border-radius: 1em;
  background: #1d0d10b0;
  color: #fdf3dc;
  font-size: clamp(var(--least), var(--figure) * 0.15, 0.9rem);
  line-height: 1.45;
  white-space: nowrap;
}

.new { z-index: 1; animation: arrive 0.6s ease-out; }
.new :global(.figure) { animation: waddle 0.2s 3; }
.new .name { background: var(--brass); color: #2b1a0e; font-weight: 600; }

.leaver { --across: 0.42; --up: 0.18; z-index: 2; }
.leaver :global(.figure) { scale: 0.92; animation: waddle 0.24s 0.3s 3; }
.leaver .name { background: #c9302c; color: #fff; font-weight: 600; }

.dimmed :global(.figure) { filter: grayscale(1) brightness(0.45); }

.finished li :global(.figure) { animation: hop 0.6s calc(var(--seat) * 70ms) 4; }

.confetti i {
  position: absolute;
  width: 5px;
  height: 9px;
  background: hsl(calc(var(--piece) * 47) 85% 68%);
  rotate: calc(var(--piece) * 53deg);
  animation: flutter 1.8s calc(var(--piece) * 25ms) ease-out backwards;
}

@keyframes flutter { from { translate: 0 -16rem; rotate: -300deg; } }
@keyframes hop { 40% { translate: 0 -12%; } }
@keyframes arrive { from { transform: translateX(45cqw); opacity: 0; } }
@keyframes waddle { 25% { rotate: -5deg; } 75% { rotate: 5deg; } }

/* On a phone the members stand in two rows of six. This goes by the size of a figure, and not by
   the font. style.css has a breakpoint that must change with it. */
@container (width < 640px) {
  .room {
    --figure: calc(100cqw / 8);
    --floor: calc(var(--figure) * 2.3);
    height: calc(var(--figure) * 4.15);
  }

  .member {
    --row: round(down, var(--seat) / 6);
    --across: calc(1.8 + var(--seat) - 6 * var(--row));
    --up: calc(1.9 - 1.9 * var(--row));
  }

  .leaver { --up: 1.9; }
}

@media (prefers-reduced-motion: reduce) {
  li, li :global(.figure), .confetti i, .door :global(.leaf) {
    animation: none !important;
    transition: none;
  }
}
