# The Onion Seller's Round

A word puzzle on a bicycle. You leave home with nine lettered onions on the handlebars, sell one in
each village, and hang the rest in a word every night. Try to get home with one onion left, and as
much money as the map allows.

It's a web page written in Stet, whose pages are experimental. It has only been tried in Chromium.

    stet run --watch    # serves the page
    stet test           # runs the tests
    stet prove          # proves the claims
    stet release        # writes the site to site/dist

## Playing

- **By day,** choose a gold price tag, on the map or the signpost. A sale that would leave no word is
  refused. You can turn back a day, and "Ask the way" gives the best next sale.
- **By night,** type the word, tap the onions in order, or drag them. They glow when they spell a
  word. "Hint" gives a letter at a time.
- **At home,** your takings are set beside the best possible, and you can see the best round. You may
  ride home early from any village that has a road there.

There are 366 maps, one for each day of the year, and a link such as `?map=8` opens any of them. The
browser remembers your round and your best takings on each. If two tabs play one map, it keeps the
round that was saved last.

The word book has about 3,250 words, which can all be made from the 18 starting words. It was
compiled by hand, without a dictionary, so it's sure to lack some real words. Every map's best
takings can be had with just those in `everyday.txt`.

## Changing the word book

The maps are made with the book's help, so a new word can raise a map's best takings, or turn it into
another map. But links and saved scores name a map by its number alone. So
site/src/rules/published_maps.txt has a line for each map, and a test lists any that have changed.

If it fails, take the change back, unless you mean to replace those maps. Then copy their new lines
from the failure into that file. A saved round on one is kept only as far as it's still legal, and a
saved score goes on showing the old map's figures.

## The rules that it keeps

**Proved,** in site/src/rules:

- Every stop is down a road from the last, and removes exactly one letter, which that village wants,
  at that village's price. The letters that are left make a word that the book accepts.
- No village buys twice, and a round only ends in a village that has a road home.
- No round that the game accepts brings home more than the best possible takings, and the best round
  is itself one that the game accepts, on the same map and with the same book.
- The check behind "Stranded" finds no sale only when the game would accept none.
- Picking or moving an onion never loses, adds or changes one.

**Checked on every call:** each map has a complete round, which comes home with one onion. The almanac
proposes maps until one passes. That it gets there is only tested, for all 366 numbers.

**Only tested:**

- The book accepts every word in its two lists.
- The game doesn't refuse sales that it should allow. On all 366 maps, a separate plain model of the
  rules finds the same best takings.
- Every map starts with nine onions, its roads run both ways, and every village can be reached.
- Everything that the page shows or does: the map, the diary, the final figures, hints, saving, the
  keyboard, dragging and touch.

## The code

| In site/src | |
|-|-|
| rules/ | The word book, a round, the planner and the map maker, with no vars or views |
| game.stet, saving.stet, keys.stet | The page's state, and what the player can do to it |
| views/ | The map, the seller, the day, the night, the diary and the dialogs |

It uses Stet's look, icons, dialogs and shortcuts, extra/sortable for the onions and extra/data_table
for the diary and the list of maps. It leaves out these parts:

- extra/zoomable, because a loop is planned on the whole map at once. On a phone, the signpost has
  large buttons for the same sales.
- Toasts, because a hint or a refusal should stay beside the onions until the next move.
- Tooltips, because every button has its words on it.
