# Reviews

## 2027-01-08, at 738fc0e

**No bug found.** There are some gaps for the owner to decide on, below.

### What was tried

All of it was on the built page, in Chromium.

- 1,761 random moves on 27 maps, shared between two tabs: selling, hints, "Ask the way", pencilling,
  swapping, riding home, each way of turning back, and reloads. After every move, both tabs' onions,
  diary, plan, way home and takings matched a separate model, which was written for this review.
- A perfect score on all 366 maps, worked out by that model. "Maps" called each one perfect, and scrolled
  to all of them. On every map, a click on each price tag lands on that tag.
- Whole rounds by touch at 320×568, 667×375 and 932×430. Double clicks on the buttons that ride home and
  turn back, a double tap on each night's button, and Ctrl+Z during a drag and behind each dialog.
- Odd map numbers in the link and under "Maps", the site served from a folder, Back to a page that had
  missed a move, a change of date, and storage that was full, blocked or unreadable.

### For the owner to decide

These aren't counted as bugs: README.md already named all but the second, where the page gives a warning.
The worst comes first.

1. **The book lacks some everyday words, and that holds down some maps' best takings.**
   - On map 94, sell N at Leek St Mary, which leaves SOCIETAL. It's refused: "Without that N, the rest
     spell nothing in the word book." "Best possible" is 52p, and would be 58p with that word.
   - On map 236, sell N at Scallion Moor, write MATCHERS, and sell C at Market Relish, which leaves
     HAMSTER. It's refused likewise. "Best possible" is 52p, and would be 53p.
   - The page also refused STRINGED (map 37), LACROSSE (12), NECTARS (2), SPRANG (31) and DRIEST (73).
   - PALLID, PETARD, PILASTER, CRETIN, AGEISM, AGEIST, DISHRAG and ASS aren't in the lists either. By the
     model, the last three would each raise a best. All these came from a short search, so there'll be more.
2. **With the storage full, turning back can lose the undone sales.** Ride the 55p round on map 8, fill the
   storage, turn back to night 6 and reload. The shorter round was saved and the plan wasn't, so nights 7
   and 8 are in neither. The page did warn that it couldn't save, and the score stayed.
3. **Riding home early clears the plan for good, and its question doesn't say so.** From that round, turn
   back to night 1, ride home early, and turn back to night 1 again. The seven later sales are gone.
4. **A killed browser loses its last saves.** A 55p round was ridden in a few seconds, and the browser was
   killed a second later. The round and its score were both gone.
5. **A tab with an older word book can cut a round short for good.** A saved round was given a word that the
   book lacks on night 3, as a newer page might save. The page showed two nights, without a remark. After
   turning back to night 1, the plan had only night 2. The score stayed.
6. **One unreadable entry hides every map's round and score,** without a remark. This was tried by adding
   `{"map":367}` to the saved text, which the page never writes.
7. **Two tabs that save in the same instant lose one save,** even on different maps. With both riding home,
   a score was lost in 10 tries of 10, and in none of 10 when they were 10 ms apart.
