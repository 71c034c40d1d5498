# The Club's Secret Quotas

This is a deduction game for one player, on one web page. The club admits anybody, but a secret
charter limits nested groups, such as five musicians, of whom two may play brass. When a quota
overflows, the longest-serving member of the smallest overfull group must go. You nominate
candidates, see who is shown the door, and work out the charter. Then you hold a gala, where you
assemble the largest club that it permits from a new crowd.

There are five clubs, with two to seven quotas, and each has 999 numbered charters. Your games are
saved in the browser, and a link gives a friend the same puzzle.

## Start it and play

You need Stet, and Node 22.15 or later. The page has been tried only in Chromium.

    stet run --watch

Then open <http://127.0.0.1:8080/?club=tuning_fork&charter=1>. Lottie, Winnie and Hugo are in the room.

1. Nominate Nico, Omar and Tess, by picking their cards. The caption says "Tess is in, and Nico is
   shown the door. Both are poets."
2. Under "Your draft", pick "poets", and press "Add a quota on poets". It starts at 2.
3. Nominate Lena and Hector, who are chemists. The caption says "Hector is in, and Omar is shown the
   door. Both are scholars." The minutes mark that nomination, since your draft can't explain it.
4. Pick "scholars", and press "Add a quota on scholars". Your draft now allows at most 3 scholars,
   of whom at most 2 may be poets.
5. Press "Put it to the committee". The draft is right, so the inquiry ends and the gala opens.
6. Nominate Ezra, Milo, Dora, Edgar, Nell, Anton, Mabel and Edith, and press "Close the doors". No
   club could have more than those eight, and you win all three seals.

If you're stuck in a harder puzzle, you can ask the secretary for a clue, or give up.

## What is proved, and what is only tested

The game's logic is proved for every charter and crowd, and for games of any length. That covers who
must leave, the largest club, the minutes, the committee, the clues and the seals. Below, each rule
that's proved ends with *(proved)*, and the rest are only tested.

What the page draws, what its buttons do and what the browser stores are only tested, even for a
proved rule. Those tests play the page and read it back, often against a plain model, and the
scripts in test/ crash a real Chromium, fill its storage and enlarge its font. No screen reader has
been tried, and no test can say that the owl looks like an owl.

The proofs take some things for granted that are only tested: how puzzles are dealt, that no two in a
crowd share a name, who is in a group, which groups nest, and how a group or a clue is put into words.
Replaying a game and marking a nomination are proved never to crash or hang, but dealing, saving and
drawing aren't. A charter's number and a saved limit are checked as they're read.

Tests deal all 4,995 puzzles. Each fits the room, has founders whom its charter permits, and has no
needless quota. A program that sees only what the page shows wins each with all three seals. It was
tuned on these puzzles, so par may still be hard for a person.

## The rules

These add to [SPEC.md](SPEC.md). Those in **bold** must always hold.

### The club

- **After each nomination, every quota holds as a count of heads,** and nobody is a member twice.
  *(proved)*
- Until the game ends, anyone in the crowd who isn't a member can be nominated, and gets in. **One
  member leaves if a quota overflows, by the seniority rule, and otherwise nobody does.** The
  smallest overfull group is the one inside all the others. The rest keep their seniority, and the
  nominee is the most junior, even on returning. *(proved)*
- A group is described by a calling, a species and a hat, and groups nest by their descriptions,
  whoever the candidates are. Every limit is at least 1.
- A game starts with three founders. Clearing the room is free, and isn't an expulsion.

### The minutes

- They have each nomination of the inquiry, objection, clue and setting of the room, once and in
  order, and no entry ever changes. A nomination's says truly who was there, who came and who left.
  *(proved)*
- A nomination is marked, with a true reason, just when the draft forbids the room as it was before
  or would have had a different outcome. **An objection is marked just when the draft and the charter
  disagree about its people.** *(proved)*
- A clue or a setting has no number, is never marked, and isn't counted in what the draft explains.
- Picking a nomination shows the room as it was. While any is on show, even the latest, the cards
  look unavailable, mark that room's members, and do nothing, and the line above them says to carry on
  or go back.
- **A nomination is always made to the room on show.** If another tab has changed the room and this
  one hasn't shown that yet, picking a card only brings it up to date.

### Setting the room

- During the inquiry, the room can be set to the members just after any nomination, or to an
  objection's people if the charter allows them together. It then has just those people, with the
  first as the longest-serving, and nobody at the door. **It keeps every quota.** *(proved)*
- **Setting the room changes no seal, no draft and nothing that's already in the minutes.** It isn't
  a nomination or an expulsion, and if the room had those people in that order already, it isn't a
  move at all. *(proved)*
- **After carrying on from a nomination, the next one turns out just as it would have back then.**
  *(proved)*
- "Carry on from here" is offered while looking back. "Bring them in" is only in the minutes, on
  each objection that can set the room. Both return the page to the present, and the caption says what
  the room was set from until the room next changes.

### The draft and the committee

- Any two groups of a charter or a draft are apart, or one is inside the other, and each quota goes in
  the box of the smallest group around it. Writing or striking a quota changes nothing else. *(proved)*
- A new quota starts at the limit that the secretary has told, or else at "Most ever at once", or at 1
  if that's none. That's the group's largest count among the founders, after each nomination, and in
  each room that was set. *(proved)*
- The committee reads any draft but a blank one, or one with the same quotas as it last rejected. If
  the draft and the charter disagree about some choice of candidates, it objects with such a choice.
  Otherwise the gala opens, under the charter itself. *(proved)*
- The draft's heading says which kinds of trait a club's charters may use. It's the same for all of
  them, so it gives nothing away.

### The secretary, and giving up

- If the draft would pass, asking her opens the gala, with no clue. Otherwise she gives one clue if
  she has any left, and it changes neither the room nor the draft. **Every clue is true, and none is
  given twice.** *(proved)*
- A quota of the charter is open unless the draft has it exactly, or she has told its limit. She finds
  the earliest expulsion that an open quota caused and the draft can't explain, and picks that quota.
  Failing that, she picks the open quota that's inside the fewest of the charter's groups, with ties
  going alphabetically. She names its group, or tells its limit if the group is in the draft or she
  has named it before. With none open, she rules out the draft's groups that the charter lacks, in
  alphabetical order. *(proved)*
- Names are sorted word by word, with the whole club under "members".
- **A player who keeps asking, writes in each limit, and strikes what's ruled out or crosses it,
  always reaches the gala.** It's proved that such a player always gets a new clue or the gala, and
  only tested, in every puzzle, that the gala comes in the end.
- When she has nothing to add, she says so until the next move. That's free, and isn't a move. A
  double click asks her only once.
- The newest clue or objection also stays under her button. Picking a clue spotlights its group.
- A player can give up at any time in the inquiry, and can't undo it. The gala opens with an empty
  room, and the draft is kept, with a true verdict on whether it would have passed. *(proved)*
- Giving up asks first, and the question goes if another puzzle opens or another tab ends the inquiry.
  The charter is then stamped "Revealed", with the last draft beneath it.

### The gala and the seals

- **The largest club keeps every quota, and no such club from that crowd is larger.** Closing the
  doors on a club of that size ends the game, unless the room is empty, and nothing else does. *(proved)*
- That size is hidden until the player closes the doors. A gala can be finished however it starts.
- Thrift is lost by going over par, with each clue counted as five nominations. Insight is lost by a
  clue or a rejected draft, and Tact by an expulsion or an early closing at the gala. Giving up loses
  all three. Nothing else loses a seal, and no move wins one back. *(proved)*
- For each club, the list of clubs has every unfinished game, the seals of the best game that was
  finished without giving up, and the first charter that's neither begun nor on the screen. *(proved)*
- The latest game is listed first, and a finished one opens only by its link. A game that was given
  up never makes its club "solved".

### Links and saves

- **A link always deals the same puzzle, and a saved game keeps its clues, its outcome and its
  seals.** A save holds only the puzzle's number and the moves, which include asking, giving up and
  setting the room. So tests pin the deals, the pars and the order of the clues.
- Recording a move adds it to its own game, and changes no other. Replaying a game makes its moves in
  order, and skips any that isn't allowed. *(proved)*
- The plain address opens the game that was played last, also on a reload or after a crash. It
  doesn't follow what another tab then plays.
- **A move made while storage has room is saved, and never undoes one that another tab saved. Nothing
  that's done as the page opens loses a saved move.** "Known limits" has the exceptions.
- After a crash, the page may show an older save until the newest is put back. So a move made as any
  page opens shows at once, but waits in its tab, usually for a tenth of a second.
- While storage is full, the game goes on under a notice, and its moves wait too. Once there's room,
  the tab's next move saves them and ends the notice. Moves that waited count as played when saved.
- Adding a tab's waiting moves to a save undoes no move that was read from it. If their puzzle has
  gained other moves meanwhile, the saved game stands and they're dropped. If the save was erased,
  their game is added whole. *(proved)*
- A tab whose moves are dropped shows the saved game at once.
- The first version's save is read until the next move copies it to where a crash can't undo it, and
  then the two versions no longer see each other's moves. An older version needn't read newer moves.
  It says that it can't read such a game, and drops it at its next move.

### Warnings

- **A link or a saved game that can't be read is always reported, and one that can be read never is.**
  Having no save gets no warning, and nor does a saved move that's skipped.
- An address that has `club` or `charter`, but names no puzzle, opens the game that was played last,
  and says which that is each time it's opened.
- Saved games that can't be read are counted, and dropped at the next move, which keeps the others.
  A save that can't be split into games is reported whole. Damage that comes while the page is open
  is reported too.
- Both warnings may show together, and neither blocks play. Each stays until it's dismissed or a move
  is made. The link's also goes when another puzzle opens, and the save's when another tab's move
  drops those games.

### The screen

- In a page of 1366 by 768, not counting the browser's bars, all 28 candidates, the newest clue or
  objection and a draft of four quotas are in view together. So is the next puzzle's button after a
  game. On a phone, a new clue or objection is brought into view.
- With the browser's font at 16 to 24 pixels, in a page that's 390 wide or more, every card and button
  can be scrolled wholly into view, and nothing runs off the side. A larger font gets fewer columns.
- Everyone in the room has a place of their own, in order of seniority, and each picture shows its
  character's own traits. The room never hides the keyboard's focus, and a spotlight can always be
  turned off.
- Clues, "I have nothing to add.", giving up and the warnings are announced to screen readers.

## Known limits

- In a page under 640 pixels tall, the caption may be off the screen after a press. At 1366 by 650,
  some candidates need scrolling.
- A tab gives no message when another overtakes its waiting moves, or when a tab of an older version
  drops its game.
- Reloading or leaving the page loses its waiting moves. If IndexedDB never answers, those made as
  the page opens wait about 40 seconds.
- If IndexedDB is missing on just the load after a crash, a move replaces the newer save, which can
  lose moves in several puzzles.
- If two tabs save within a few milliseconds of each other, one may miss the other's move.

## Working on it

The tests need Chromium, and Python 3.10 or later.

    stet prove --thorough
    stet test --thorough --scripts
    stet release                     # writes the site to site/dist

| In site/src | |
|-|-|
| rules/ | This is the game, with no vars or views. Start with club.stet, largest.stet, clue.stet and game.stet. Every move goes through `Game.play`, and rulebook.stet says when each is allowed and all that it changes. |
| state/ | These hold the saves, the address, the current game, the scene that's on show, and the page's moves. |
| views/ | These are the parts of the page, each with its styles. site/style.css explains the breakpoints. |
| art/ | These draw the characters and the room, in SVG. |

The tests share their steps through playing.tests, saving.tests, rules/samples.tests and
rules/sample_moves.tests. Spec functions, the rulebook and the tests' plain models look like copies of
the code that they check. Keep them apart from it, or one slip would change both.

Recovery from a crash relies on Stet putting the newest save back before it answers a request for a
file. Stet doesn't promise that, so test/crashes.py watches for it.

The page uses Stet's look, icons, dialogs, toasts and tooltips. It leaves extra/tree_view, whose rows
fold and are selected, because a charter has to be seen whole, as boxes within boxes. It leaves
extra/data_table, because the minutes are a log in one order, with no columns to sort or filter.
