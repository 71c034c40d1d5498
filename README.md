# The Club's Secret Quotas

A deduction game on one web page. The club admits anybody, but a secret charter limits nested
groups, such as five musicians, of whom two may play brass. When a quota overflows, the
longest-serving member of the smallest overfull group must go.

1. **Nominate** candidates, and see who is shown the door. The minutes record each nomination, and
   can show the room again as it was, or set it that way to carry on from there.
2. **Draft the charter.** The minutes mark each nomination that your draft can't explain.
3. **Put it to the committee,** which accepts any wording that comes to the same thing, and answers
   a wrong draft with an example.
4. **Hold the gala.** From a new crowd, assemble the largest club that the charter permits.

There are five clubs, with two to seven quotas, and 999 numbered charters at each. Games are saved
in the browser, and a link gives a friend the same puzzle. Three seals reward a short inquiry, a
draft that's right the first time with no clue, and a gala without a slip. A stuck player can ask the
secretary, or give up.

    stet run --watch                 # serves it at http://127.0.0.1:8080
    stet prove --thorough
    stet test --thorough --scripts
    stet release                     # writes the site to site/dist

It's written in Stet, whose pages are experimental, and has been tried only in Chromium. Running it
needs Node 22.15 or later, and its tests need Chromium and Python 3.10 or later.

## What the owner has decided

- **The pars stay.** Thrift may be hard to win, and an awarded seal never changes.
- **The address stays.** The plain address opens the game that was played last, also on a reload or
  after a crash. It doesn't follow what another tab then plays.
- **The whole club is sorted under "members",** as the draft names it, when the secretary takes
  groups alphabetically.
- **An objection whose people the charter forbids together has no "Bring them in".**
- **"1366 by 768" is the size of the page,** and not of the screen.
- **The draft's heading gives nothing away.** It's the same for all of a club's charters, and says
  which kinds of trait they may use. The Tuning Fork's are all "on callings", so it says that.
- **An older version needn't read newer moves.** It says that it can't read such a game, and drops it
  at its next move.
- **The page says when it can't read something.** A link or a saved game that can't be read is
  always reported, and one that can be read never is.
  - An address that has `club` or `charter`, but names no puzzle, opens the game that was played
    last, and says "That link doesn’t name a charter, so this is The Menagerie, No. 7."
  - A save with unreadable games says "1 saved game couldn’t be read, and will be dropped at your
    next move." If it can't be split into games, that begins "Your saved games couldn’t be read".
    Having no save gets no message, and nor does a saved move that's skipped.
  - Both may show together. Each stays until it's dismissed or a move is made, and the link's also
    goes when another puzzle opens. Screen readers announce them, and they don't block play.

## Help for a stuck player

**Ask the secretary,** at any time in the inquiry. If the committee would accept the draft, the gala
opens, and no clue is counted. Otherwise she gives one clue, which changes neither the room nor the
draft. A quota of the charter is *open* unless the draft has it exactly, or she has told its limit.

- She picks the quota behind the earliest expulsion that the draft can't explain, of those whose
  smallest overfull group has an open quota. Failing that, she picks the open quota that's inside
  the fewest of the charter's groups. Ties go alphabetically, word by word.
- She names its group, or tells its limit if the group is in the draft or she has named it before.
- With no open quota, she rules out the draft's groups that the charter lacks, alphabetically and
  once each. After that she has nothing to add, which is free, and isn't a move.
- Any clue loses Insight, and each counts as five nominations against par.
- Picking a clue spotlights its group, and a new quota starts at the limit that she has told.

**The minutes** keep every clue and objection, in order among the nominations, also in games that
were saved before there were clues. An objection is marked while the draft disagrees with the charter
about its people. A clue is never marked, since other wordings may pass.

**Give up** asks first, and then opens the gala with the charter stamped "Revealed", and the last
draft beneath it. It says if that draft would have passed. All three seals are lost. The game can be
resumed until it's finished, but never makes its club "solved" or counts as its best.

Clues and giving up are moves, which are saved like any other, and announced to screen readers.

At 1366 by 768, all 28 candidates, the newest clue or objection and a draft of four quotas are in
view together, and so is the next puzzle's button after a game. On a phone, a new clue or objection
is brought into view.

These must always hold:

- Every clue is true, and none is given twice. A player who keeps asking, writes in each limit, and
  strikes what's ruled out or crosses it, always reaches the gala.
- An objection is marked just when the draft is still wrong about its people.
- A game with no clue and no giving up, old or new, keeps the same outcome and seals.

## Large fonts

With the browser's font at 16 to 24 pixels, in a page that's 390 wide or more, every candidate and
guest can be scrolled wholly into view and picked, and the page doesn't scroll sideways. A larger font
gets fewer columns.

## Looking back

While any nomination is on show, even the latest, picking a candidate does nothing. The cards look
unavailable, "member" marks the people in the room on show, and the line beside "Candidates" is
"Carry on or go back to nominate."

**A nomination is always made to the room on show.** So if another tab has changed the room, and this
one hasn't shown that yet, a pick only brings it up to date.

## Setting the room from the minutes

During the inquiry, two buttons send the members home and bring in other people, with the first as
the longest-serving. The gala has neither.

- **Carry on from here** is offered while an earlier nomination is on show. It brings in the members
  just after that nomination, in their order of seniority.
- **Bring them in** is on each objection in the minutes whose people the charter allows together. It
  brings them in, in the order shown.

The page returns to the present. If the room already has those people in that order, that's all that
happens. Otherwise it's a move, which is saved like any other, and is free: it isn't a nomination,
and going home isn't an expulsion.

The caption says "The room was set from nomination 2." or "The room was set from the objection to
draft 1.", until somebody is nominated or the room is cleared. The minutes get that line, in order
among the rest. It has no number, is never marked, and isn't counted in what the draft explains.
"Most ever at once" counts a room that was set, and so does a new quota's starting limit.

These must always hold:

- Setting the room changes no seal, no draft and nothing that's already in the minutes.
- After carrying on from a nomination, the next nomination turns out just as it would have back then.
- A room that was set keeps every quota, like any other.

## Saving

A move made while storage has room is saved, and never undoes a move that another tab saved.
Nothing that's done as the page opens loses a saved move, in any puzzle, unless IndexedDB is missing
on just the load after a crash.

- After a crash, the page may show an older save for a moment, until the newest is put back. So a
  move made as any page opens shows at once, but waits in its tab until the browser has looked. Then
  it's saved, unless its puzzle has turned out to have more moves, in which case it's dropped. The
  wait is usually a tenth of a second, and about 40 seconds if IndexedDB never answers. Leaving the
  page before it ends loses only the moves that were waiting.
- While storage is full, the game goes on under a notice, and its moves wait in that tab. A reload
  loses them. Once there's room, the tab's next move saves them too, keeps what other tabs have
  saved, and ends the notice.
- **If another tab has meanwhile saved moves in the same puzzle, that saved game stands, and this
  tab's unsaved moves in that puzzle are dropped.** It shows the saved game at once.
- If the save is erased meanwhile, a game with unsaved moves is saved whole.
- In the list of clubs, moves that had to wait count as played when they were saved.
- A browser has no lock on this storage, so if two tabs save within a few milliseconds of each
  other, one may miss the other's move.

## Known limits

- In a page under 640 pixels tall, the caption may be off the screen after a press. At 1366 by 650,
  some candidates need scrolling.
- A tab gives no message when another overtakes its waiting moves, or when a tab of an older version
  drops its game.
- If IndexedDB is missing on just the load after a crash, a move replaces the newer save, which can
  lose moves in several puzzles.

## The rules that it keeps

These are **proved**, for every charter and crowd, and for games of any length. The proofs are about
the game's rules. What the page draws, what its buttons do and what the browser stores are only tested.

*The club*

- After each nomination, every quota holds as a count of heads, and nobody is a member twice.
- Until the game ends, anyone in the crowd who isn't a member can be nominated, and gets in. One
  member leaves if a quota overflows, and otherwise nobody does. It's the longest-serving member of
  the smallest overfull group, which is the one inside all the others. The rest keep their seniority.
- The largest club that's worked out keeps every quota, and no such club from that crowd is larger.

*The minutes*

- They have each nomination of the inquiry, each objection, each clue and each setting of the room,
  once and in order. No entry is ever changed.
- A nomination's entry says truly who was there, who came, who left and who stayed.
- A nomination is marked just when the draft forbids the room as it was before, or would have had a
  different outcome. The reason that's given is true.
- An objection is marked just when the draft and the charter disagree about its people.
- "Most ever at once" is the group's largest count among the founders, after each nomination, and in
  each room that was set.

*Setting the room*

- During the inquiry, the room can be set from any nomination, and from any objection whose people
  the charter allows together. It then has just those people, in their order, with nobody at the door,
  and every quota holds.
- That adds one entry to the minutes, unless the room had them in that order already. It changes no
  seal, no draft and no count against par.
- After carrying on from a nomination, the next nomination turns out just as it would have back then.

*The draft and the committee*

- Any two groups of a charter or a draft are apart, or one is inside the other. The diagram is given
  each quota to draw in the box of the smallest group around it.
- Writing or striking a quota changes no other quota, and nothing else in the game.
- A new quota starts at the limit that the secretary has told. Otherwise it starts at the most ever at
  once, or at 1 if that's none.
- The committee reads any draft but a blank one, or one with the same quotas as it last rejected. If
  the draft and the charter disagree about some choice of candidates, it objects with such a choice.
  Otherwise the gala opens, under the charter itself.

*The secretary, and giving up*

- Every clue is true, none is given twice, and each is the one that "Help for a stuck player" calls
  for. A clue changes neither the room nor the draft.
- Asking with a draft that would pass opens the gala, with no clue.
- Asking gets a new clue or the gala, if the draft has each limit that she has told and no group that
  she has ruled out. That such a player gets to the gala in the end is only tested.
- A player can give up at any time in the inquiry, and can't undo it. The gala opens with an empty
  room, and the draft is kept. The verdict on whether it would have passed is right.

*The gala and the seals*

- The game ends only with a club that no other choice of guests could beat. Closing the doors on such
  a club ends it, unless the room is empty.
- Thrift is lost by going over par, with each clue counted as five nominations. Insight is lost by a
  clue or a rejected draft, and Tact by an expulsion or an early closing at the gala. Giving up loses
  all three. Nothing else loses a seal, and no move wins one back.

*Saved games*

- Recording a move adds it to its own game, and changes no other. Replaying a game makes its moves in
  order, and skips any that isn't allowed.
- Adding a tab's unsaved moves to a save undoes no move that was read from that save. They're all
  added, except in a puzzle where the save has gained other moves. This doesn't prove that a move is
  never lost: reading the save, writing it and noticing that a write failed are only tested, and
  "Saving" says when moves are lost.
- For each club, the list of clubs is given every unfinished game, the seals of the best game that was
  finished without giving up, and the first charter that's neither begun nor on the screen.

The proofs **take for granted** some things that are only tested: how puzzles are dealt, that no two
in a crowd share a name, who is in a group, which groups nest, and how a group or a clue is put into
words. Replaying a game and marking a nomination are proved never to crash or hang. Dealing a puzzle,
saving and drawing the page aren't.

These are **only tested**:

- That the page shows what the rules worked out, and that its buttons make the right moves. That
  covers the room, the minutes, the counts, the diagram, the seals, the best result at each club,
  and links. One inquiry of 100 nominations is compared with a plain model after each of them.
- That "Carry on from here" and "Bring them in" are offered when they should be, name the right
  entry, and return the page to the present, and the wording of their line.
- That a nomination is made just when the present room is on show, and that the cards mark that room's
  members. Random games mix looking back with another tab's moves.
- That a player who keeps asking and heeds each clue reaches the gala. One does in each of the 4,995
  puzzles, from a random draft. Her wording and her order are also compared with a plain model.
- That games with no clue and no giving up end as they did before there were either. The outcomes
  and seals of 1,000 random games are in a fingerprint from that version.
- What's in view at 1366 by 768 and at 390 by 800, with long quotas and an objection of twelve too. At
  1366 by 768 that includes looking back, with a long caption, and a room that was set.
- That every card, button and link can be scrolled wholly into view with a large font, and nothing
  runs off the side. test/large_fonts.py draws fonts and page sizes for seven screens and dialogs.
- That a clue, "I have nothing to add." and giving up are each in a live region. No screen reader
  has been tried.
- That everyone in the room has a place of their own, in order of seniority, and isn't covered or
  transparent. Rooms of three to twelve are measured at two widths, and a full one with a leaver at
  four more.
- That the diagram shows every quota inside the right box, with its seats and controls. The tests
  draw every pair of groups that nest, drafts that are five boxes deep, and 40 secret charters.
- That a picture shows its character's own species, hat, coat and trade. Each is known by one shape,
  which is looked for on all 54 kinds of card, on the trait buttons, in the room, the minutes and the
  seats, and in a committee's example. No test can say that the owl looks like an owl.
- That a link or a saved game is reported just when it can't be read, and when each message goes.
  They're in a live region, but no screen reader has been tried.
- That a move is saved whenever there's room. Three tabs are compared with a plain model while
  storage fills, empties and is erased, and test/refusals.py fills a real Chromium's.
- That the room never hides the keyboard's focus, at eight widths, and at four while looking back,
  and that a spotlight can always be turned off.
- Writing a save to the browser and reading it back, that a game which can't be read doesn't cost the
  others, and that a save from the first version still plays out to the same end.
  test/crashes.py kills Chromium a few seconds after a move, and finds the move again.
  test/refusals.py plays with storage blocked, and with no IndexedDB.
- That nothing done as the page opens loses a saved move. test/crashes.py kills Chromium, holds back
  its newest save, and presses buttons at random. The page relies on Stet putting that save back
  before it answers a request for a file. Stet doesn't promise that, so this test watches for it.
- That after a crash, the page comes to show what one that's opened later does, at the plain address,
  at a link and at a broken link.
- Who is in a group, and which groups nest. The tests try every group with every kind of character,
  and every pair of groups.
- That each of the 4,995 puzzles can be dealt, fits the room, has no two characters of one name, has
  founders whom the charter permits, and has no quota that the others make needless.
- That the draft's heading is true of each of the 4,995 charters.
- That no ticket's puzzle has changed. Every deal is in a fingerprint, and 15 are compared with what
  the page deals.
- That every puzzle can be solved within par and won with all three seals. A program that sees only
  what the page shows (rules/detective.tests) plays each one, and submits a single draft, once it has
  no doubts left. Its tactics were tuned on these puzzles, so that doesn't show that par is easy for
  a person. Its longest inquiries take 16, 24, 38, 36 and 46 nominations, against pars of 18, 26, 38,
  46 and 62.
- That a gala can be finished however it starts.

These are **checked at run time**: that a charter's number in a link or a save is from 1 to 999, and
that a saved limit is at least 1.

## Where the brief was silent

- Every limit is at least 1, since the club admits anybody. A member who returns is the most junior.
- A game starts with three founders in the room. Clearing the room is free, and isn't an expulsion.
- A group is described by a calling, a species and a hat. Two groups nest or don't by their
  descriptions, whoever the candidates happen to be.
- Nominating everybody would find the largest club with no thought, so an expulsion at the gala
  costs a seal, and the size stays hidden until the player closes the doors.
- A save holds only a puzzle's number and the moves. So a change to how puzzles are dealt would
  spoil saved games and shared links, a new par would change seals that were already awarded, and a
  new way of picking clues would change those already given. Tests pin all three.
- The newest clue or objection stays under the secretary's button, as well as in the minutes. "I have
  nothing to add." goes at the next move. A double click asks her only once.
- "Bring them in" is only in the minutes, and not on the copy of the newest objection under the
  secretary's button. That copy stays when the room is set.
- The question "Give up?" goes if another puzzle opens, or another tab ends the inquiry.
- The list of clubs offers to resume every unfinished game, with the latest first. A finished game
  opens only by its link.
- The link's message comes back whenever that link is opened again. The save's goes once another
  tab's move has dropped the games, and damage that comes while the page is open is reported too.
- The first version's save is read until the next move copies it to where a crash can't undo it. From
  then on the two versions don't see each other's moves.

## The code

| In site/src | |
|-|-|
| rules/ | The game, with no vars or views. Start with club.stet, largest.stet, clue.stet and game.stet. The page makes every move through `Game.play`, and rulebook.stet says when each is allowed and all that it changes |
| state.stet | The saved games, the unsaved moves, the address, and what the player is looking at |
| views/ | The parts of the page, each with its styles |
| art/ | The characters and the room, in SVG |

It uses Stet's look, icons, dialogs, toasts and tooltips. It leaves extra/tree_view, whose rows fold
and are selected, because a charter has to be seen whole, as boxes within boxes. It leaves
extra/data_table, because the minutes are a log in one order, with no columns to sort or filter.
