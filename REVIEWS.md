# Reviews

## 2027-01-09, at be159ca

One small bug, and none in the quotas, the seniority rule or the largest club.

### What was tried

All of it was on the built site, in a real Chromium.

- 45 random games across the five clubs, with some 3,900 steps and 548 rooms that were set, against a
  model written for this review. It checked the members, the leaver, the marks, "Most ever at once",
  starting limits, that clues and objections are true, and the gala's largest club.
- Double clicks at four window sizes, a double tap, a held Enter key, and 15 odd links.
- Two tabs, a frozen tab, the Back button, storage that's full or blocked, and a killed browser. A
  save that was cut short and then put back, one with a damaged game, and one with impossible moves.
- Saves with all 4,995 games (Clubs opens in 2 s), and with 1,000 set rooms (a move takes 0.3 s).

### Bugs

1. **After a crash, the plain address opens an older game, and not the one that was played last.**
   - *Input.* In a fresh browser, open the plain address and nominate Nico. Wait 7 seconds. In Clubs,
     begin The Menagerie No. 1, and nominate Theo, Yusuf and Bertie. Kill Chromium 4 or 20 seconds
     later, start it again, and open the plain address.
   - *Right answer.* The Menagerie No. 1, with Felix, Ida, Theo, Yusuf and Bertie. README.md says "The
     plain address opens the game that was played last".
   - *What it did.* It showed The Tuning Fork No. 1, and stayed there with no message. Without the
     move for Nico, it showed that game unplayed, as if the save had gone. No move is lost: Clubs
     offers the Menagerie game, and a reload opens it. This happened in all four runs.

### For the owner to decide

These look deliberate, but could hurt a player.

- **Moves that wait for storage can go without a word.** With storage full, I finished The Tuning Fork
  No. 1 with two seals. Then I made room, and made one move in that puzzle in a second tab. The first
  tab went back to an inquiry of two nominations, and said only what it had said before, that changes
  couldn't be saved. A reload also loses such moves. README.md gives both rules. Should the page say
  that moves were dropped?
- **One "Carry on from here" puts a whole game at the mercy of an old tab.** I left the version before
  that button open on another puzzle. It warned, and its next move erased the newer game. The tab that
  was playing that game went back to the founders, with no message. The owner has accepted the
  dropping. Should the newer tab say so too?
- **"At 1366 by 768" is the size of the page, and not of the screen.** A laptop with that screen has
  less, under the browser's bars. At 1366 by 650, only 16 of The Star Chamber's 28 candidates are
  wholly in view. Was the screen meant?
- **Nominating while looking back uses the present room, and not the one on show.** At The Tuning Fork
  No. 1, nominate Nico, Omar and Tess, pick nomination 1, and nominate Wilf. Omar leaves, though he
  wasn't in the picture, and it counts against par. That's an easy slip, now that a player can carry on
  from there.
- **An objection to a draft that's too lax has no "Bring them in",** as with a draft of just 3 scholars
  at The Tuning Fork No. 1. The ticket makes no exception, and README.md's question is still open.

## 2027-01-09, a second look, at d6008de

Two bugs, and neither is in the game's rules. The code is the same as in the review above, so its bug
and its questions still stand.

### What was tried

All of it was on the built site, in a real Chromium.

- Some 8,500 random clicks and presses of Back and Forward, in two tabs that kept changing puzzles.
  The page was compared with a freshly loaded one 609 times, and always showed the same game.
- The keyboard: where the focus goes after most buttons, and whether Tab ever leaves it hidden, at 15
  window sizes. Those sizes with the browser's larger fonts too, and high contrast at one.
- Touch on nine sizes of phone and tablet, some on their sides, with an objection of twelve.
- A killed browser that then gets an early click, four tabs at once, or a second kill, and one whose
  clock had been set back. No IndexedDB, and plain HTTP under a host name.
- 300 nominations with the processor slowed four times (a move takes under half a second).

### Bugs

1. **After a crash, a click just as the page opens erases saved moves, in other puzzles too.**
   - *Input.* In a fresh browser, open `?club=tuning_fork&charter=1`, and nominate Nico. Wait 7 seconds,
     and nominate Omar and Tess. In Clubs, begin The Menagerie No. 1, and nominate Theo, Yusuf and
     Bertie. Kill Chromium 20 seconds later. Start it again, open the same link, and while it loads,
     click every 0.15 seconds where Cecil's card will be.
   - *Right answer.* The Tuning Fork still has Nico, Omar and Tess, and The Menagerie has its three
     nominations, as they do without the clicks. README.md says "A move made while storage has room is
     saved", and that the save is "where a crash can't undo it".
   - *What it did.* In four of six runs, The Tuning Fork had only Nico and Cecil, and the Menagerie
     game was gone, also after a reload. There was no message.
   - *How likely.* It takes a crash and an impatient player. The page shows an older save for about
     0.1 seconds, or 0.3 with the processor slowed six times. With the processor slowed, a click every
     0.2 seconds lost moves in four runs of four.
2. **With the browser's font size at "Very large", the candidates vanish in some windows.**
   - *Input.* Set Chromium's font size to "Very large" (24 pixels). Open the plain address in a window
     whose page is 1120 by 800.
   - *Right answer.* Candidates that can be seen and picked, as they can at 1099 by 800. The game
     can't be played without them, and the caption says "Pick a candidate".
   - *What it did.* Their column showed a strip 4 pixels wide, with no face or name. At 1100 wide it
     had no width at all, so nobody could be clicked. Up to 1200 wide no card fitted in it, and at
     1366 by 768 only 4 of the 14 were wholly in view.

### For the owner to decide

- **The draft's heading names traits that the charter doesn't use.** The Hatstand No. 1 says "The
  charter has 4 quotas, on callings, species and hats.", and none of its quotas mentions a species.
  None of that club's 999 charters uses all three, and 183 of The Menagerie's mention no species. It
  means what a charter may use, but a player could take it as a clue, and spend par on it. Should it
  say "may"?
- **In a page under 640 pixels tall, what a press did can be out of sight.** At 375 by 553 and at 844
  by 390, the room scrolls away. So after a nomination from the last row, "Bring them in", or closing
  the doors too soon, the caption is off the screen. So is "Carry on from here" after a nomination is
  picked. Should the room be brought into view, as a clue is?
