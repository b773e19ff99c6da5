# The Onion Seller's Round

This is a word puzzle on a bicycle. You leave home with nine lettered onions on the handlebars, sell one
in each village, and hang the rest in a word every night. The aim is to get home with one onion left, and
as much money as the map allows.

It's a web page written in Stet, whose pages are experimental. It has only been tried in Chromium.

## How to play

Run `stet run --watch`, and open the address that it prints, with `?map=8` on the end.

The onions spell PARTICLES. By day you choose a gold price tag, on the map or the signpost, so choose
"P 4p" at Gravy Hill. Night falls, and the other eight need a word. Type RECITALS and press Enter, and
the diary shows 4p. Go on in the same way:

| Night | Sell | At | Write | Takings |
|-|-|-|-|-|
| 2 | C 9p | Stockpot | SALTIER | 13p |
| 3 | I 8p | Peel Green | ALTERS | 21p |
| 4 | R 7p | Sizzlewick | STALE | 28p |
| 5 | T 7p | Chive End | SALE | 35p |
| 6 | L 4p | Broth Abbas | SEA | 39p |
| 7 | E 7p | Sageford | AS | 46p |
| 8 | S 9p | Great Wobble | A | 55p |

Press "Ride home". Those eight sales are a complete round, and the page sets your 55p beside the best
possible, which is 55p too. On a harder day, you can try a route in pencil with "Plan", or turn back.

## What is proved, and what is only tested

It's proved that every round keeps the rules of the game, and that none can beat the best possible
takings. So are the rules for the pencil and for turning back, and those that decide what to save when
tabs disagree. A proof holds for every input.

The maps and the word book are only tested. So is the page itself: that it offers the right sales, that
each key and button does the right thing, that it shows the right words and figures, and that it reads
and writes the browser's storage when it should. Each section below says which of its rules are which.

## The rules

A rule in **bold** must always hold, whatever else is changed.

### Days and nights

Proved:

- Each stop is down a road from the last, in a village that hasn't bought yet. It sells exactly one letter
  that the village wants, at that village's price, and the rest make a word that the book accepts. Until
  you're home, every such stop is accepted, and any other is refused.
- The night's onions are the last word less the letter sold. Picking them, moving them or taking a hint
  never changes the sale. The night goes in the diary, with that sale and word, only if they spell a word,
  and can always be written down if they do.
- You can ride home just when there's a road there and no word is waiting to be written. That ends the
  round, and changes nothing else in it.
- The check behind "Stranded" finds no sale only when the game would accept none.

Only tested:

- You can type the word, tap the onions in order or drag them, and they glow when they spell one.
  Backspace puts back a letter, and repeats if it's held. A dialog doesn't disturb a half-made word.
- "Hint" gives a letter at a time, and "Ask the way" gives the best next sale. Both ignore your plan.
- The page asks before you ride home early.

### Maps, words and best takings

Proved:

- Your round is compared with the best round on the same map, which the game would accept, and which no
  round can beat. "Show the best round" can't be on before you're home.
- If a complete round of everyday words takes as much, the best round is complete too, and an everyday
  word can be spelled on each of its nights.

Only tested:

- There are 366 maps, one for each day of the year, and a link or "Maps" opens any of them. Each starts
  with nine onions, its roads run both ways, and every village can be reached.
- Each price tag hangs under its village's name, and a screen reader is told the prices and the roads.
- **A map's number names the same starting word, villages, roads, letters and prices for good, whatever
  words are added.**
- **Any best takings that the page shows come from that map and today's word book, and can be had by a
  complete round of everyday words.** "Maps" lists your own best beside them, so a score stops being
  "perfect" if a new word raises them.
- **A word once accepted stays accepted, so saved rounds and takings are still there after the book grows.**

### The pencil

Proved:

- A pencilled stop keeps the same rules as a real one, counting the earlier pencilled stops, but its
  letters needn't make a word. One onion always stays, and the letters left are in alphabetical order.
  Until you're home, every such stop can be added, even a sale that the book has refused.
- **The plan always starts where the seller is, and can be ridden for exactly the takings that it shows,
  if each night's letters make a word. Until a night is written down, it starts from that morning.**
- A pencilled tag rubs out its stop and all after it. Another tag in that village swaps the letter, if
  it's left on that day. A night that's written down at the plan's first village takes that stop off.
  After a swap or such a night, later stops stay up to the first that's no longer allowed.
- A night elsewhere clears the plan, and so does riding home.
- The number of roads to Home is that of the shortest way through free villages, whichever letters they
  buy. There's a warning just when there's no such way, or too few onions for it.
- **Pencilling never changes a round or the best takings, in any tab,** though it may save an earlier move,
  as "When a save fails" says.

Only tested:

- By day, "Plan" switches the pencil on or off, even when you're stranded. It's off whenever a map opens,
  and once the round is home.
- While it's on, tags change the plan and sell nothing, and Home on the map does nothing. The buttons that
  ride home, turn back and ask the way work as ever. "Rub it out" clears the plan. The plan's list has the
  pencilled villages' tags, so the keyboard can do all of it.
- With the pencil on or off, the plan is dashed on the map, and listed above the diary with the way Home
  from its last stop. While pencilling, that stop is also written under the map.
- "Follow the plan" switches the pencil off and tries the first stop. If that's refused, it says so each time.
- **The pencil gives away nothing about the word book or the best round.**

### Turning back

Proved:

- "Turn back a day" takes away the last night and its money, and does nothing at home. "Start again" and
  "Ride it again" go back to night 0, which is the start.
- "Turn back to here", on a line of the diary, goes to the morning after that night. By day it's allowed
  for every line but the last, and at home for every line. It isn't allowed during a half-made night, or
  while the best round is showing.
- **Turning back to a night leaves exactly the round up to that night, open again, and loses none of the
  later sales from the plan.** They go in front of all that it had, without their words.
- **Turning back never lowers the best takings under "Maps".**

Only tested:

- Turning back leaves the pencil on or off. At home, the last line only undoes the ride home, and doesn't
  bring back a plan that the ride cleared.
- Ctrl+Z undoes tonight's sale, or else turns back a day. With the pencil on, it rubs out the last stop
  instead. One press of it, or of a button that turns back, undoes one thing, however long it's held.

### Saving, and other tabs

A move is a night that's written down, a ride home or turning back. A stroke is a change made in pencil.

Proved:

- A move or a stroke is taken just when it was made from the saved round, or the map has none. A stroke
  also has to be made on the saved plan. So a tab that has missed another's save can't write over it.
- A saved round or plan comes back with the same stops, still home or still out. Whatever was saved, what
  comes back keeps the rules.
- Your score on a map is replaced just when a round that's taken brings home more.
- **Saving in one tab never loses what another has saved on a different map.**

Only tested:

- The browser remembers your round, plan and best takings on each map, in the form that earlier versions
  saved. "Maps" lists those with only a plan first, as "Not home yet", and then the rest, latest move first.
- Tabs on one map share its round and its plan. A tab that follows another's move drops a sale whose word
  it hadn't written down, but another's stroke leaves that night as it was. A tab whose own move or stroke
  isn't taken catches up and says so, unless that very change had been saved already.

### When a save fails

While the storage is full or blocked, play goes on, and the tab keeps what it couldn't save.

Proved:

- The tab's next save includes all of that, on every map where no other tab has saved meanwhile.
- If another tab has moved on the same map, its round stands, and so does any plan that it has saved. If
  it has only pencilled, its plan stands, and the first tab keeps its unsaved nights. The higher best
  takings are kept either way.

Only tested:

- **Whatever happened to earlier saves, each move or stroke is saved, or the player is told that it
  wasn't,** but for the first two limits below. The warning comes back even if the last one was dismissed,
  and stays until it's dismissed or a save succeeds.
- Once there's room, the next move or stroke makes that save, even if the room was made by clearing the
  storage. So a stroke saves its tab's unsaved nights, and other tabs follow them like any other move.
- A tab that follows another's move drops its unsaved plan on that map too. Nights that it has kept beside
  another tab's plan are saved at its next move or stroke on that same map.

### Small windows

These are only tested:

- Down to 320×240, every tag and button is whole while pencilling, and the keyboard's focus stays in
  sight. "Maps" and the diary show their words and figures whole down to 320 pixels wide, in one set of fonts.
- On a phone, the onions stay at the top of the window. They scroll away at home if it's held sideways,
  and always in a window that's three times as wide as it's high.
- While pencilling, the map and the plan's last stop stay in sight instead. To make room, they scroll away
  in a window that's wider than it's tall and under 560 pixels wide, and in an upright one under 560 pixels
  high while the warning about saving shows.
- Refusals and hints are brought into sight, and so are both takings after riding home. "Turn back to
  here" brings the new day into sight, and moves the keyboard's focus to its heading.

## Limits

The proofs about saving suppose that the browser keeps what it's given, and that every tab has the same
word book.

- If two tabs save within a few milliseconds, one save can be lost, even on different maps.
- A browser that's killed can lose a minute's saves.
- A reload loses whatever couldn't be saved. A move saves its round and then its plan, so if only the round
  is saved, turning back can lose the undone sales.
- A half-made night isn't saved. A reload, or opening another map, goes back to the morning before that sale.
- A reload after midnight opens the new day's map, unless the address names one. The unfinished round is
  under "Maps".
- There's no redo. Turning back doesn't ask and can't be undone, and what's rubbed out of a plan is gone.
- If any of the saved rounds can't be read, every map starts afresh without a word, and the text is put
  aside as "onion-rounds.unread". The page never writes such text. Plans have a text of their own,
  "onion-plans", and if that can't be read, only plans are lost.
- A saved score is trusted, and isn't played through again.
- A tab has the word book that it was loaded with. One that's left open while the book grows sees a round
  only as far as its first new word, and a move made there writes over the nights from that word onward.
- The book has about 3,300 words, which can all be made from the 18 starting words. It was compiled by
  hand, without a dictionary, so it's sure to lack some real words.

## Adding a word

A new word may raise a map's best takings. Never edit the maps to suit it: they're in maps.txt, which
published_maps.txt pins, and both files stay as they are. In site/src/rules:

1. Add the word, in lower case, to words/everyday.txt, or to words/uncommon.txt if many players
   wouldn't know it. Hints give the first word that's listed for their letters, everyday ones first.
2. Add it to published_words.txt too. Never take a word out of that, since losing it would cut short
   the saved rounds that used it.
3. Run `stet test`, and see to anything that it lists:

| If a test says | Then |
|-|-|
| map 237 needs ting | The best takings now need that word, which may be an old one. Move it to everyday.txt. |
| map 41 was 47p, and is now 51p | Record the new figure in `risen`, in almanac.tests, and in any page test that names the old one. |
| map 9 comes home early, with … | No complete round takes as much as that one. Add a word that completes it, or leave the new word out. |

## The code

    stet test           # runs the tests
    stet prove          # proves the claims
    stet release        # writes the site to site/dist

The rules and their proofs are in site/src/rules, which has no vars or views.

| In rules/ | |
|-|-|
| words, county, almanac | The word book, one map, and all 366 |
| position, round, hanging, play | One day's sales, a round, the night's onions, and a map as it's being played |
| solver, reckoner | The search for the best round, and a quicker one that works out the figures under "Maps" as the page is built |
| plan, homeward | The player's plan in pencil, and its way home |
| progress, routes | A map's saved round and score, and its saved plan |
| saves, ledger | All that's saved and what may be added to it, and what a tab has yet to save |

| In site/src | |
|-|-|
| game | The page's state, which holds one `Play`, so no handler can make an illegal round or night |
| moves, tonight, pencilling, keys | What the player can do by day, by night, in pencil and by the keyboard |
| saving, other_tabs | The browser's storage, and following what other tabs put there |
| remarks, advice, wording | What the page says |
| sight | Scrolling and focus |
| app, views/ | What's drawn. app.css begins with a table of what stays put in each window |

The compiler checks that no handler writes to the storage except through `saving.save_move` and
`saving.save_stroke`, and that pencilling never records a move. That those two do nothing else is only
tested. It also checks that reading a map never looks a word up, and that no view can read the old best
that was saved with a score. The proofs assume that every line of maps.txt can be read, and a build stops
if one can't.

Tests sit beside what they test, and share the helpers in playing.tests, looking.tests and
saved_texts.tests. Most are examples, and these go further:

- On all 366 maps, almanac.tests and reckoner.tests compare the solver with a plain model, the reckoner and
  the published figures, and county_map.tests reads back what's drawn.
- game.tests plays at random beside a plain model: on eight maps with reloads, on two in tabs that share
  them, and in two tabs while the storage fills and empties.
- app.tests pencils by keyboard in windows of thirteen sizes.

Keep each plain model and spec function apart from the code that it checks, however alike they look, and
the reckoner apart from the solver.

The page uses Stet's look, icons, dialogs and shortcuts, tooltips for the diary's buttons, a toast for the
warning about saving, extra/sortable for the onions and extra/data_table for the diary, the plan and the
list of maps. It leaves out these parts:

- extra/zoomable, because a loop is planned on the whole map at once. On a phone, the signpost has
  large buttons for the same sales.
- Toasts for hints and refusals, which should stay beside the onions until the next move.
