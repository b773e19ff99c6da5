# Reviews

## 2027-01-08, at 738fc0e

**No bug found.** There are some gaps for the owner to decide on, below.

### What was tried

All of it was on the built page, in Chromium.

- 1,761 random moves on 27 maps, shared between two tabs: selling, hints, "Ask the way", pencilling,
  swapping, riding home, each way of turning back, and reloads. After every move, both tabs' onions,
  diary, plan, way home and takings matched a separate model, which was written for this review.
- A perfect score on all 366 maps, worked out by that model. "Maps" called each one perfect, and scrolled
  to all of them. On every map, a click on each price tag lands on that tag.
- Whole rounds by touch at 320×568, 667×375 and 932×430. Double clicks on the buttons that ride home and
  turn back, a double tap on each night's button, and Ctrl+Z during a drag and behind each dialog.
- Odd map numbers in the link and under "Maps", the site served from a folder, Back to a page that had
  missed a move, a change of date, and storage that was full, blocked or unreadable.

### For the owner to decide

These aren't counted as bugs: README.md already named all but the second, where the page gives a warning.
The worst comes first.

1. **The book lacks some everyday words, and that holds down some maps' best takings.**
   - On map 94, sell N at Leek St Mary, which leaves SOCIETAL. It's refused: "Without that N, the rest
     spell nothing in the word book." "Best possible" is 52p, and would be 58p with that word.
   - On map 236, sell N at Scallion Moor, write MATCHERS, and sell C at Market Relish, which leaves
     HAMSTER. It's refused likewise. "Best possible" is 52p, and would be 53p.
   - The page also refused STRINGED (map 37), LACROSSE (12), NECTARS (2), SPRANG (31) and DRIEST (73).
   - PALLID, PETARD, PILASTER, CRETIN, AGEISM, AGEIST, DISHRAG and ASS aren't in the lists either. By the
     model, the last three would each raise a best. All these came from a short search, so there'll be more.
2. **With the storage full, turning back can lose the undone sales.** Ride the 55p round on map 8, fill the
   storage, turn back to night 6 and reload. The shorter round was saved and the plan wasn't, so nights 7
   and 8 are in neither. The page did warn that it couldn't save, and the score stayed.
3. **Riding home early clears the plan for good, and its question doesn't say so.** From that round, turn
   back to night 1, ride home early, and turn back to night 1 again. The seven later sales are gone.
4. **A killed browser loses its last saves.** A 55p round was ridden in a few seconds, and the browser was
   killed a second later. The round and its score were both gone.
5. **A tab with an older word book can cut a round short for good.** A saved round was given a word that the
   book lacks on night 3, as a newer page might save. The page showed two nights, without a remark. After
   turning back to night 1, the plan had only night 2. The score stayed.
6. **One unreadable entry hides every map's round and score,** without a remark. This was tried by adding
   `{"map":367}` to the saved text, which the page never writes.
7. **Two tabs that save in the same instant lose one save,** even on different maps. With both riding home,
   a score was lost in 10 tries of 10, and in none of 10 when they were 10 ms apart.

## 2027-01-08, a second look, at 1e00dfe

**Two bugs found.** Both were seen on the released page, in Chromium.

### Bugs, worst first

1. **After one failed save, a save in another tab stops the first tab from saving, though there's room again.**
   - Input: open map 8 in tab A and map 1 in tab B. In A, sell P at Gravy Hill and write RECITALS. Fill the
     storage, sell C at Stockpot and write SALTIER. Dismiss the warning, and free the storage. In B, sell G
     at Leek St Mary, write DETRAINS, and close the tab. In A, ride the rest of the 55p round (TICKET.md,
     cases 1 and 2), ride home, and reload.
   - Right: map 8 is home, and "Maps" says "55p, perfect", as it is when B makes no move. README.md allows
     a loss only "while the storage is full or blocked", and says that two tabs on different maps keep both.
     Six nights and the ride home were all made with megabytes free.
   - Seen: A said "55p, perfect", and gave no new warning. After the reload, a minute later, it was "Day 2:
     leaving Gravy Hill" and "Not home yet". Seven nights and the score were gone.
   - If the warning isn't dismissed, it stays up, and the loss is the same. A didn't save a night on the
     next map either. With B on map 8, A stopped following it, and the two played different rounds. Plans
     go the same way: of four pencilled stops, one came back.
   - The simulated browser shows it too, with `set_storage_full`. It's rare, since the game alone can't
     fill the storage: something else on the same site has to.
2. **In a small window that's wider than it's tall, the pencil cuts off the signpost's tags.**
   - Input: make the window 320×256, which is 1280×1024 at 400% zoom. On map 8, sell P at Gravy Hill, write
     RECITALS, switch on "Plan", and pencil C at Stockpot.
   - Right: each village's three tags can be read and pressed, as they can in that window with the pencil
     off. README.md gives the signpost as the way to choose a sale where the map is small, and says that
     the keyboard can do all the pencilling.
   - Seen: P at Peel Green and T at Chive End are wholly out of sight, and Tab puts the focus on T unseen.
     The other tags overlap or lose their prices, and "Plan" and "Follow the plan" are cut. The diary's
     letters are 5 pixels high, and the map is about 140 wide.
   - Tags were also cut at 360×330, 390×370 and 412×400, which are about half a phone's split screen, and
     at 427×240. They were whole at 480×270 and above.

### What else was tried

- About 1,700 random steps that mixed drags, two fingers, onions lifted by the keyboard, typing, resizing
  and another tab's moves. No onion was lost or doubled, and the page raised no error.
- Enter held on the buttons that sell, write, hint, undo, follow the plan, ride home and open the next map.
  Capitals, Ctrl+Z on a Russian keyboard, slow taps, a frozen tab, and storage cleared in mid-round.
- The diary and a full plan at 84 widths from 320 to 1920, dark mode and forced colors. Today's map at
  midnight, at New Year and on a leap day, in five languages and time zones.
- All 366 maps: each road is drawn and can be seen, and each name fits its plate. By a separate model, the
  best round that a plain search finds first is complete, and needs only everyday words.
- "Maps" with all 366 played: sorting, tabbing down it, and a save in another tab while it's open. With
  the processor slowed six times, no press that was timed took over 0.6 s.
- "Adding a word", with SOCIETAL, in a copy. The tests listed what README.md says that they will.

### For the owner to decide

These are new, and aren't counted as bugs.

1. **A dismissed warning doesn't come back while saves go on failing.** With the storage full, dismiss it on
   night 1 and ride the 55p round. "Maps" says "55p, perfect", and a reload loses it all.
2. **A tab left open while the book grows can show a score above the best.** With SOCIETAL added and 58p
   ridden on map 94 in a new tab, the old tab's "Maps" said "58p of 52p".
3. **A screen reader is told nothing as a word is typed,** nor when the onions spell one. That's by the
   page's live regions, which stayed empty. No real screen reader was tried.
4. **Enter does nothing once the onions have been clicked into a word,** though it writes a typed one.
5. **On a phone held sideways (844×340), tapping Home on the map ends the round with the takings out of
   sight.** The onions cover over half of that window.
