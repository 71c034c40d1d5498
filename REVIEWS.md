# Reviews

## 2027-01-09, at be159ca

One small bug, and none in the quotas, the seniority rule or the largest club.

### What was tried

All of it was on the built site, in a real Chromium.

- 45 random games across the five clubs, with some 3,900 steps and 548 rooms that were set, against a
  model written for this review. It checked the members, the leaver, the marks, "Most ever at once",
  starting limits, that clues and objections are true, and the gala's largest club.
- Double clicks at four window sizes, a double tap, a held Enter key, and 15 odd links.
- Two tabs, a frozen tab, the Back button, storage that's full or blocked, and a killed browser. A
  save that was cut short and then put back, one with a damaged game, and one with impossible moves.
- Saves with all 4,995 games (Clubs opens in 2 s), and with 1,000 set rooms (a move takes 0.3 s).

### Bugs

1. **After a crash, the plain address opens an older game, and not the one that was played last.**
   - *Input.* In a fresh browser, open the plain address and nominate Nico. Wait 7 seconds. In Clubs,
     begin The Menagerie No. 1, and nominate Theo, Yusuf and Bertie. Kill Chromium 4 or 20 seconds
     later, start it again, and open the plain address.
   - *Right answer.* The Menagerie No. 1, with Felix, Ida, Theo, Yusuf and Bertie. README.md says "The
     plain address opens the game that was played last".
   - *What it did.* It showed The Tuning Fork No. 1, and stayed there with no message. Without the
     move for Nico, it showed that game unplayed, as if the save had gone. No move is lost: Clubs
     offers the Menagerie game, and a reload opens it. This happened in all four runs.

### For the owner to decide

These look deliberate, but could hurt a player.

- **Moves that wait for storage can go without a word.** With storage full, I finished The Tuning Fork
  No. 1 with two seals. Then I made room, and made one move in that puzzle in a second tab. The first
  tab went back to an inquiry of two nominations, and said only what it had said before, that changes
  couldn't be saved. A reload also loses such moves. README.md gives both rules. Should the page say
  that moves were dropped?
- **One "Carry on from here" puts a whole game at the mercy of an old tab.** I left the version before
  that button open on another puzzle. It warned, and its next move erased the newer game. The tab that
  was playing that game went back to the founders, with no message. The owner has accepted the
  dropping. Should the newer tab say so too?
- **"At 1366 by 768" is the size of the page, and not of the screen.** A laptop with that screen has
  less, under the browser's bars. At 1366 by 650, only 16 of The Star Chamber's 28 candidates are
  wholly in view. Was the screen meant?
- **Nominating while looking back uses the present room, and not the one on show.** At The Tuning Fork
  No. 1, nominate Nico, Omar and Tess, pick nomination 1, and nominate Wilf. Omar leaves, though he
  wasn't in the picture, and it counts against par. That's an easy slip, now that a player can carry on
  from there.
- **An objection to a draft that's too lax has no "Bring them in",** as with a draft of just 3 scholars
  at The Tuning Fork No. 1. The ticket makes no exception, and README.md's question is still open.
