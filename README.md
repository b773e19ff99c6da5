# The Onion Seller's Round

A word puzzle on a bicycle. You leave home with nine lettered onions on the handlebars, sell one in
each village, and hang the rest in a word every night. Try to get home with one onion left, and as
much money as the map allows.

It's a web page written in Stet, whose pages are experimental. It has only been tried in Chromium.

    stet run --watch    # serves the page
    stet test           # runs the tests
    stet prove          # proves the claims
    stet release        # writes the site to site/dist

## Playing

- **By day,** choose a gold price tag, on the map or the signpost. No village is visited twice, and a
  sale that would leave no word is refused. You can turn back a day, and "Ask the way" gives the best
  next sale.
- **By night,** type the word, tap the onions in order, or drag them. They glow when they spell a
  word. "Hint" gives a letter at a time.
- **At home,** your takings are set beside the best possible, and you can see the best round. Riding
  home brings both figures into sight. A complete round is eight sales, but you may ride home early from
  any village that has a road there.
- **On a phone,** the onions stay at the top of the window. They scroll away at home if it's held
  sideways, and always in a window that's three times as wide as it's high.
- **Ctrl+Z** undoes the sale, or turns back a day. With the pencil on, it rubs out a stop instead. One
  press undoes one thing, however long it's held. Backspace puts back a letter, and repeats if it's held.

There are 366 maps, one for each day of the year, and a link such as `?map=8` opens any of them. The
browser remembers your round and your best takings on each. "Maps" lists those takings beside today's
best, so a score stops being "perfect" if a new word raises that. Tabs that have the same map open play
the same round: each follows the other's moves, and drops a sale whose word it hadn't written down.

The word book has about 3,300 words, which can all be made from the 18 starting words. It was
compiled by hand, without a dictionary, so it's sure to lack some real words. Every map's best
takings can be had with just those in `everyday.txt`.

## Planning in pencil

By day, "Plan" switches the pencil on or off. It's off whenever a map opens, and once the round is home.

- **Pencilling.** A tag, on the map or the signpost, sells nothing and adds a stop to the plan. Each
  stop is down a road from the last, in a village that isn't sold to or pencilled, and takes a letter
  that's left. One onion always stays. A sale that the book has refused can still be pencilled.
- **Seeing it.** The plan is dashed on the map and listed above the diary, with the pencil on or off.
  It says how many roads Home is, by the shortest way through villages that are still free. It warns
  if there's no such way, or too few onions for it. It doesn't ask which letters those villages buy.
  While pencilling, the last stop is written under the map, and on a phone both stay in sight.
- **In a small window,** down to 320×240, every tag and button is whole, and the keyboard's focus stays in
  sight. To make room, the map scrolls away in a window that's wider than it's tall and under 560 pixels
  wide, and in an upright one under 560 pixels high while the warning about saving shows.
- **Changing it,** with the pencil on. A pencilled tag rubs out its stop and all after it. Another tag
  in that village swaps the letter, if it's left on that day, and later stops stay up to the first
  that's no longer allowed. The list has the same tags, for the keyboard. Ctrl+Z rubs out the last
  stop, and "Rub it out" clears the plan. Home on the map does nothing while the pencil is on, but
  the buttons that ride home, turn back and ask the way work as ever.
- **Riding it.** "Follow the plan" switches the pencil off and tries the first stop. If that's refused,
  it says so each time. A night that's written down at the plan's first village takes that stop off,
  and the rest stay up to the first that's no longer allowed. A night elsewhere clears the plan, and
  so does riding home. Turning back, "Start again" and "Ride it again" put the undone sales at its
  front. "Ask the way" and hints ignore it.
- **Saving.** Each map's plan is saved, and tabs on that map share it. A map with only a plan is "Not
  home yet" under "Maps". A tab that has missed another's save catches up, drops its stroke and says so.

## Turning back to a night

Each line of the diary, night 0 included, has a button, "Turn back to here". It puts the seller in that
night's place on the next morning, with that night's word. That night and the earlier ones stay, and the
later sales go to the front of the plan, without their words. The pencil stays on or off.

- By day, the last line has no button. During a half-made night, no line has one.
- At home every line has one, and the round is then open again. The last line's only undoes the ride
  home, and doesn't bring back a plan that the ride cleared.
- The best round's lines have none, since those nights aren't yours. "Show my round" brings them back.
- A press brings the new day into sight, and moves the keyboard's focus to its heading. One press turns
  back once, however long it's held. It's saved, and other tabs follow it, like any other move.

## When a save fails

While the storage is full or blocked, play goes on, and the tab keeps what it couldn't save.

- A warning shows after every move or stroke that isn't saved, even if the last one was dismissed. It
  stays until it's dismissed, or a save succeeds.
- Once there's room, its next move or stroke saves all of that, on every map, and keeps what other tabs
  have saved on other maps. So a stroke also saves its tab's unsaved nights, and another tab on that map
  then follows them.
- If another tab has meanwhile moved on the same map, its round and plan stand, and the first tab
  follows. If it has only pencilled, its plan stands. The first tab then keeps its unsaved nights, and
  saves them at its next move or stroke on that map. The higher best takings are kept either way.

## Rules and limits

These must always hold:

- A map's number names the same starting word, villages, roads, letters and prices for good, whatever
  words are added.
- Any best takings that the page shows come from that map and today's word book, and can be had by a
  complete round of everyday words.
- A word once accepted stays accepted, so saved rounds and takings are still there after the book grows.
- The plan always starts where the seller is, and can be ridden for exactly the takings that it shows,
  if each night's letters make a word. Until a night is written down, it starts from that morning.
- Pencilling never changes a round or the best takings, in any tab. It may save a move that was made
  earlier and couldn't be saved then, which other tabs follow like any other.
- Whatever happened to earlier saves, each move or stroke is saved, or the player is told that it wasn't.
  The limits below, for a killed browser and for two saves in the same instant, are the exceptions.
- Saving in one tab never loses what another has saved on a different map.
- The pencil gives away nothing about the word book or the best round.
- Turning back to a night leaves exactly the round up to that night, and loses none of the later sales
  from the plan.
- Turning back never lowers the best takings under "Maps".

And these are its limits:

- A reload after midnight opens the new day's map, unless the address names one. The unfinished round
  is under "Maps".
- A half-made night isn't saved. A reload, or opening another map, goes back to the morning before
  that sale.
- There's no redo. "Turn back a day", "Turn back to here", "Start again" and "Ride it again" don't ask,
  and can't be undone. The best takings are kept, and the sales stay in pencil, without their words.
  What's rubbed out of a plan is gone.
- If any of the saved text can't be read, every map starts afresh without a word, and the text is put
  aside as "onion-rounds.unread". The page never writes such text. Plans have a text of their own,
  "onion-plans". If that can't be read, only plans are lost.
- A tab has the word book that it was loaded with. One that's left open while the book grows sees a
  round only as far as its first new word, and a move made there goes on from that night.

## Adding a word

The maps are data, in site/src/rules/maps.txt, so no word can change one. Never edit that file, or
published_maps.txt, which pins it. Best takings are worked out from the map and the book, so a new
word may raise them. In site/src/rules:

1. Add the word, in lower case, to words/everyday.txt, or to words/uncommon.txt if many players
   wouldn't know it. Hints give the first word that's listed for their letters, everyday ones first.
2. Add it to published_words.txt too. Never take a word out of that: a word once accepted stays
   accepted, since losing it would cut short the saved rounds that used it.
3. Run `stet test`, and see to anything that it lists:

| If a test says | Then |
|-|-|
| map 237 needs ting | The best takings now need that word, which may be an old one. Move it to everyday.txt. |
| map 41 was 47p, and is now 51p | Record the new figure in `risen`, in almanac.tests, and in any page test that names the old one. |
| map 9 comes home early, with … | No complete round takes as much as that one. Add a word that completes it, or leave the new word out. |

## The rules that it keeps

**Proved,** in site/src/rules:

| The rule | In | Where the proof stops |
|-|-|-|
| Every stop is down a road from the last, and removes exactly one letter, which that village wants, at that village's price. The rest make a word that the book accepts. No village buys twice. Until a round is home, it accepts every stop that keeps these rules. | round | Which words the book accepts is only tested, and so is which sales the page offers. |
| Riding home ends the round just when there's a road home and no word is waiting to be written, and changes nothing else. Turning back a day takes away just the last night and its money, and does nothing once the round is home. | round, play | Asking before an early ride home is only tested. |
| By day you can turn back to any earlier night, and at home to any night, unless the best round is showing. That leaves exactly your round up to that night, open again. Once it's saved, the plan has every later sale and then all that it had before, and your best takings are no lower on any map. | round, play, routes, progress | That the pencil stays as it was, and that "Maps" shows the saved score, are only tested. |
| The onions hung at night are the last word less exactly the letter sold. Picking them, moving them or taking a hint never drops or changes the sale. The night can be written down just when they spell a word, and goes in the diary with that sale and that word. | hanging, play | Where a picked or dragged onion lands, and what a hint says, are only tested. |
| No round brings home more than the best possible takings, with the same map and word book. The best round is itself one that the game accepts. If a complete round of everyday words takes as much, the best round is complete too, and an everyday word can be spelled on each of its nights. | solver | That every map has such a round is only tested. So are the everyday word being the one shown, the best takings under "Maps" and what "Ask the way" says. |
| Your round is always compared with the best round on the same map, so you never beat it. "Show the best round" can't be on before you're home. | play | That the page opens the map that you asked for is only tested. |
| A move is saved just when it was made from the saved round, or the map has none. So a tab that has missed another's move can't write over it. A saved round comes back with the same stops, still home or still out. Whatever was saved, the round that comes back keeps the rules. | progress | That a map opens at its saved round, and that tabs follow each other, are only tested. A sale isn't saved until its word is written down. |
| Saving a round leaves every other map's round and score alone. Your score on a map is replaced just when a saved round brings home more. | progress | A saved score is trusted, and isn't played through again. |
| Every pencilled stop is down a road from the last, or from the seller, in a village that isn't sold to or pencilled. It takes a letter that's left, at that village's price, and leaves at least one. The rest are listed in alphabetical order. Until the round is home, every such stop can be added, whatever the word book says. If each night's letters make a word, the plan can be ridden for the takings that it shows. | plan | That the page offers just those stops is only tested. |
| A tag adds, rubs out or swaps a stop as "Planning in pencil" says. A night at the plan's first village takes that stop off and keeps the rest up to the first that isn't allowed. A night elsewhere, or riding home, leaves no plan. Undone sales all go in front of the whole plan. | plan | |
| The number of roads to Home is that of the shortest way through free villages. There's a warning just when there's no such way, or too few onions for it. | homeward | That it's measured from the plan's last stop is only tested. |
| A saved plan changes only when you pencil on that same plan, or the round moves. It comes back with the same stops, and leaves other maps' plans alone. Whatever was saved, the plan that comes back starts where the seller is, and keeps the rules. | routes | That a tab can't pencil when it has missed another's move is only tested. |
| What a tab couldn't save on a map is part of its next save, unless another tab has saved on that same map. A round or a plan that another tab has saved since is what this tab shows, and a save on a different map doesn't write over it, or lower its score. Another tab's stroke never changes this tab's round. | ledger | That the page reads the storage again before each save, and writes what's due, is only tested. So is keeping unsaved changes when the storage is cleared. |
| The check behind "Stranded" finds no sale only when the game would accept none. | position | |

For all of these, it's only tested that each key and button does the right thing, that the page shows
the right figures and words, and that it saves every move and every change to the plan.

The rules on saving suppose that the browser keeps what it's given, and that every tab has the same word
book. Nights, scores and plans can still be lost in these ways:

- If two tabs save within a few milliseconds, one save can be lost, even on different maps.
- A browser that's killed can lose a minute's saves.
- While the storage is full or blocked, the page warns you, and a reload loses what it couldn't save.
- A move saves its round and then its plan. If only the round is saved, turning back loses the undone sales.
- A tab with an older word book can write over the nights from a new word onward.
- If any of the saved rounds can't be read, every map starts afresh.

The page holds its game in one `Play`, so no handler can make an illegal round or night. The compiler
checks that no handler writes to the browser's storage except through `saving.save` and
`saving.save_plan`, and that pencilling never records a move. That those two do nothing
else is only tested. The compiler also checks that reading a map never looks a word up, and that no view
can read the old best that was saved with a score. The proofs assume that every line of maps.txt can be
read, and a build stops if one can't.

**Only tested,** on all 366 maps:

- Each number still gives the starting word, villages, roads, letters and prices that were published.
  Its best takings are as published too, but for those that are recorded as having risen.
- Its best round is complete, and needs no uncommon word.
- A separate plain model of the rules finds the same best takings. So does the quicker search that
  works them out for "Maps" as the page is built, and "Maps" sets every score beside that figure.
- Every map starts with nine onions, its roads run both ways, and every village can be reached.
- The page draws just that map's villages, prices and roads, resumes a finished round on it, and shows
  its best takings.

**Only tested,** by examples and random play:

- The book accepts every word in its two lists, and refuses a few that aren't there. It still accepts
  every word in published_words.txt, which has all of them.
- On eight maps, the onions, the diary, the plan and the final figures follow a plain model through
  random moves, pencilling, turning back to any night, reloads and changes of map. On two, they do so in
  two tabs that share them.
- Pencilling leaves another tab's half-made night as it was, and the saved rounds' text too, unless a move
  is waiting to be saved. It goes on as usual after a refusal, and when the seller is stranded. The
  keyboard can do all of it.
- On three maps, each price tag hangs under its village's name, clear of the other tags, and a screen
  reader is told the right prices and roads.
- Rounds and scores that earlier versions saved come back, and are still saved in the same form. Two
  tabs on different maps keep both.
- One press undoes one thing, by the shortcut or a button, however long it's held.
- Two tabs on different maps follow the plain model while the storage fills and empties at random. Each
  move or stroke saves what its tab shows, or else there's no room and it warns. It leaves the other map
  alone.
- A dialog doesn't disturb a half-made word.
- Refusals and hints are in sight on small windows, and so are the map and the plan's last stop while
  pencilling, the new day after turning back to a night, and the takings after each way of riding home.
  "Maps" and the diary show their words and figures whole, down to 320 pixels wide, in one set of fonts.
- In windows of thirteen sizes, from 320×240 up, pencilling by keyboard leaves the buttons whole, and the
  one that has the focus in sight.
- Everything else that the page shows or does: the ridden and dashed routes, hints, the keyboard, dragging and
  touch.

## The code

| In site/src | |
|-|-|
| rules/ | The word book, a round, the maps, the solver of the best round, the reckoner of every map's best, the player's plan and its way home, the game in play, what's saved and what's still to be, with no vars or views |
| game.stet, saving.stet, keys.stet | The page's state, and what the player can do to it |
| views/ | The map, the seller, the day, the night, the plan, the diary and the dialogs |

It uses Stet's look, icons, dialogs and shortcuts, tooltips for the diary's buttons, a toast for the warning
about saving, extra/sortable for the onions and extra/data_table for the diary, the plan and the list of
maps. It leaves out these parts:

- extra/zoomable, because a loop is planned on the whole map at once. On a phone, the signpost has
  large buttons for the same sales.
- Toasts for hints and refusals, which should stay beside the onions until the next move.
