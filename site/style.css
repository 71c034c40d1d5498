@import "stet/look";

@palette { color: #d6ab54; gray: warm }

:root {
  --brass: #e3bb66;
  --ink: #2d2418;
  --paper: #f6edd6;
  --panel: #1b2f28;
  --radius: 0.6rem;
  --font-size: 15px;
  --font-heading: "Iowan Old Style", "Palatino Linotype", Palatino, Georgia, "Liberation Serif", serif;
}

h2, h3 { font-family: var(--font-heading); }

html, body { background: #101e19; }

/* The breakpoints, here and in src/views.

   One in rem follows the browser's font, since it makes space for words, or for columns that are
   measured in rem. With the usual font, 43.75rem is 700 pixels and 68.75rem is 1100. One in px
   doesn't, since it's about the room, which is drawn to fit the page whatever the font.

   A query can't use a variable, so each of these has to be changed in all of its places at once.
   Any other two that come to the same size do so by chance.

     Three columns        68.75rem wide     here, candidates.css, diagram.css
     The whole game fits  43.75rem tall     here, candidates.css, diagram.css
     It only just fits    53.125rem tall    candidates.css, diagram.css
     The room sticks      640px tall        here, stage.css
     It has two rows      640px of room     room.css, and 700px of page here */

/* Whatever takes the focus has to clear the room, which sticks to the top of the window. */
@media (height >= 640px) {
  html { scroll-padding-top: 20rem; }
}

/* In two rows, the room is just over half as tall as it's wide, and its caption is below that.
   700px is room.css's 640px, with enough over for the page's margins and a scroll bar. */
@media (height >= 640px) and (width < 700px) {
  html { scroll-padding-top: max(20rem, 52vw + 7rem); }
}

.club {
  max-width: 84rem;
  margin-inline: auto;
  padding: 0 clamp(0.5rem, 2vw, 1.5rem) 2rem;
  background: none;
}

.desk {
  display: grid;
  grid-template-columns: minmax(0, 1fr);
  gap: 1rem;
  align-items: start;
  margin-top: 0.9rem;
}

.papers { display: grid; grid-template-columns: minmax(0, 1fr); gap: 0.5rem; }

/* In two columns, the papers are beside the candidates and the minutes. */
@media (width >= 43.75rem) {
  .desk { grid-template-columns: 1fr 24rem; grid-template-rows: auto 1fr; }
  .papers { grid-area: 1 / 2 / 3; }
}

/* In three columns, what the player can do next is beside the draft, and above the minutes. */
@media (width >= 68.75rem) {
  .desk { grid-template-columns: 1fr 25rem 17rem; }
  .papers { display: contents; }
  .candidates, .paper:not(.next-step) { grid-row: 1 / 3; }
}

/* On a large screen the whole game fits, and each column scrolls by itself. The third has the
   window's whole height, and the middle row is what its top needs beyond the room's height. */
@media (width >= 68.75rem) and (height >= 43.75rem) {
  .club { display: flex; flex-direction: column; height: 100dvh; padding-bottom: 0.75rem; }

  .club main {
    display: grid;
    flex: 1;
    grid-template-columns: minmax(0, 1fr) 25rem 17rem;
    grid-template-rows: max-content auto minmax(0, 1fr);
    align-items: start;
    column-gap: 1rem;
    min-height: 0;
  }

  .stage { grid-area: 1 / 1 / 2 / 3; }
  .desk { --minutes-height: none; display: contents; }
  .next-step { grid-area: 1 / 3 / 3; align-self: stretch; }
  .candidates, .paper:not(.next-step) { grid-row: 2 / 4; }

  .desk section:not(.next-step) {
    max-height: calc(100% - 0.9rem);
    margin-top: 0.9rem;
    overflow-y: auto;
  }

  /* A scroll bar that hides itself would leave no sign that there are more candidates. */
  .desk ::-webkit-scrollbar { width: 8px; }
  .desk ::-webkit-scrollbar-thumb { border-radius: 4px; background: #a88d52; }
}

/* Warnings stay in the corner. They keep to the third column, or the page scrolls clear of them. */
.toast[data-kind=warning] { font-size: 0.85rem; }

@media (width >= 68.75rem) {
  .toasts:has([data-kind=warning]) { width: 17rem; }
}

@media (width < 68.75rem) {
  html:has(.toast[data-kind=warning]) { padding-bottom: 12rem; scroll-padding-bottom: 12rem; }
}

.paper {
  --muted-foreground: #6a5d45;
  display: grid;
  grid-template-columns: minmax(0, 1fr);
  grid-auto-rows: max-content;
  gap: 0.55rem;
  padding: 0.7rem 0.9rem 0.9rem;
  border-radius: 0.3rem;
  background: var(--paper);
  color: var(--ink);
  outline: none;
  box-shadow: inset 0 0 2.5rem #b8975740;
}

.paper .primary:not(:disabled) { background: #8d2a37; color: #fff6e6; }
.paper .heading, .paper p { margin: 0; }

.heading {
  display: flex;
  flex-wrap: wrap;
  align-items: baseline;
  justify-content: space-between;
  gap: 0 0.75rem;
  margin-bottom: 0.5rem;
}

.heading h2 { margin: 0; font-size: 1.3rem; }
.heading p { margin: 0; color: var(--muted-foreground); font-size: 0.85rem; }

dialog {
  max-width: min(42rem, 100vw - 1rem);
  width: 42rem;
  border-color: #d6ab5466;
  background: var(--panel);
}

dialog h2 { margin: 0; color: var(--brass); font-size: 1.5rem; }
dialog.confirm { width: 26rem; }
dialog.confirm h2 { margin-bottom: 1rem; }

.dialog-top {
  display: flex;
  align-items: center;
  justify-content: space-between;
  margin-bottom: 0.75rem;
}
