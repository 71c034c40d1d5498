# The Club's Secret Quotas

A deduction game on one web page. The club admits anybody, but a secret charter limits nested
groups, such as five musicians, of whom two may play brass. When a quota overflows, the
longest-serving member of the smallest overfull group must go.

1. **Nominate** candidates, and see who is shown the door. The minutes record each nomination, and
   can show the room again as it was.
2. **Draft the charter.** The minutes mark each nomination that your draft can't explain.
3. **Put it to the committee,** which accepts any wording that comes to the same thing, and answers
   a wrong draft with an example.
4. **Hold the gala.** From a new crowd, assemble the largest club that the charter permits.

There are five clubs, with two to seven quotas, and 999 numbered charters at each. Games are saved
in the browser, and a link gives a friend the same puzzle. Three seals reward a short inquiry, a
draft that's right the first time, and a gala without a slip.

    stet run --watch                 # serves it at http://127.0.0.1:8080
    stet prove --thorough
    stet test --thorough --scripts
    stet release                     # writes the site to site/dist

It's written in Stet, whose pages are experimental, and has been tried only in Chromium. Running it
needs Node 22.15 or later.

## The rules that it keeps

These are **proved**, for every charter and crowd:

- After each nomination, every quota holds as a count of heads, and nobody is a member twice.
- The nominee always gets in, and at most one member leaves. Someone leaves just when a quota
  overflows, and it's the longest-serving member of the overfull group that lies within all the
  other overfull ones. Everyone else keeps their order of seniority.
- Any two groups of a charter or a draft are apart, or one is within the other.
- The largest club that's worked out is one that the charter permits, from the candidates it was
  given, and no other such club is larger.
- The committee objects just when the draft and the charter disagree about some selection of the
  candidates, and its example is such a selection. The gala never begins with a draft that disagrees.
- The game ends only with a club of gala guests that no other choice of guests could beat, and such
  a club is never told that there's room for more.

These are **only tested**:

- That the page shows what the rules worked out, and that its buttons make the right moves. That
  covers the room, the minutes, the counts, the seals, saving and links.
- That each of the 4,995 puzzles can be dealt, fits the room, and has no quota that the others make
  needless. The test deals every one.
- That the minutes mark a draft fairly, and that a gala can always be finished.

Each club's par was set by hand. Nothing checks that every puzzle can be solved within it.

## Where the brief was silent

- Every limit is at least 1, since the club admits anybody. A member who returns is the most junior.
- A game starts with three founders in the room. Clearing the room is free, and isn't an expulsion.
- A group is described by a calling, a species and a hat. Two groups nest or don't by their
  descriptions, whoever the candidates happen to be.
- Nominating everybody would find the largest club with no thought, so an expulsion at the gala
  costs a seal, and the size stays hidden until the player closes the doors.
- A save holds only a puzzle's number and the moves. So a change to how puzzles are dealt would
  spoil saved games and shared links, and a test pins two deals to catch that.

## The code

| In site/src | |
|-|-|
| rules/ | The game, with no vars or views. Start with club.stet, largest.stet and game.stet |
| state.stet | The saved games, the address, and what the player is looking at |
| views/ | The parts of the page, each with its styles |
| art/ | The characters and the room, in SVG |

It uses Stet's look, icons, dialogs, toasts and tooltips. It leaves extra/tree_view, whose rows fold
and are selected, because a charter has to be seen whole, as boxes within boxes. It leaves
extra/data_table, because the minutes are a log in one order, with no columns to sort or filter.
