import test_tabs { BrowserTab, css }
import ../playing {
  diary, heading, onions, open_map_8, prompt, remark, sale_label, spend_night, type_letters,
}
import ../rules/almanac

with test_tabs

// Leaves ARTILES on the handlebars.
fn second_night() -> BrowserTab {
  tab = open_map_8()
  tab.click("Sell P at Gravy Hill for 4p")
  tab.click("Write it in the diary")
  tab.click("Sell C at Stockpot for 9p")
  tab
}

fn onion(letter: Str) -> Text { css(".hook", text: letter) }

test "the bicycle doesn't move on until the onions spell a word" {
  tab = second_night()
  expect prompt(tab).starts_with("The C fetched 9p. The rest make 6 words.")
  tab.click("Write it in the diary")
  expect remark(tab) == "ARTILES isn’t in the word book."
  expect heading(tab) == "Night 2 at Stockpot"
  for letter in "RETAILS".chars { tab.click(onion("{letter}")) }
  expect remark(tab) == "" and tab.count(css(".glowing")) == 7
  tab.click("Write it in the diary")
  expect heading(tab) == "Day 3: leaving Stockpot" and onions(tab) == "RETAILS"
}

test "TARO can be written in the diary" {
  tab = test_tabs.open_tab("/?map=7")
  spend_night(tab, "H at Market Relish for 5p", "creators")
  spend_night(tab, "C at Great Wobble for 5p", "roaster")
  spend_night(tab, "E at Scallion Moor for 6p", "rostra")
  spend_night(tab, "R at Saddlesore for 3p", "roast")
  spend_night(tab, "S at Much Weeping for 1p", "taro")
  expect diary(tab, :word) == ["CARTHORSE", "CREATORS", "ROASTER", "ROSTRA", "ROAST", "TARO"]
}

test "an onion can be dragged along the handlebars" {
  tab = second_night()
  tab.point_at(onion("A"), 20.0, 60.0)
  tab.pointer_down()
  tab.point_at(onion("T"), 40.0, 60.0)
  tab.pointer_up()
  expect onions(tab) == "RTAILES"
}

test "shuffling keeps the same onions" {
  tab = second_night()
  tab.click("Shuffle")
  expect onions(tab) != "ARTILES" and onions(tab).bytes.sorted() == "AEILRST".bytes
}

test "a sale can be undone halfway through a word" {
  tab = second_night()
  tab.click(onion("S"))
  tab.click("Undo the sale")
  expect heading(tab) == "Day 2: leaving Gravy Hill" and onions(tab) == "ARTICLES"
}

test "an onion can be moved with the arrow keys" {
  tab = second_night()
  tab.press_in("Move A", "space")
  tab.press("right")
  tab.press("space")
  expect onions(tab) == "RATILES"
}

test "onions that aren't picked yet are dimmed, and none glow until there's a word" {
  tab = second_night()
  tab.click(onion("S"))
  expect tab.texts(css(".waiting")).join("") == "ARTILE" and tab.count(css(".glowing")) == 0
}

test "the seller can't ride home in the middle of a night" {
  tab = second_night()
  tab.click(css(".village.home"))
  expect tab.count(css("dialog")) == 0 and heading(tab) == "Night 2 at Stockpot"
}

test "nothing that leaves the player on the same night disturbs a half-made word" {
  set_time_limit(120s)

  // The tests' clock starts on the 60th day of the year.
  tab = test_tabs.open_tab("/")
  best = almanac.puzzle(60).best
  spend_night(tab, sale_label(best.county, best.stops[0].sale), best.stops[0].word)
  tab.click("Sell {sale_label(best.county, best.stops[1].sale)}")
  word = best.stops[1].word
  type_letters(tab, word.first_bytes(3))
  shown = (heading(tab), onions(tab), tab.count(css(".waiting")))
  detours: List<List<Text>> = [
    ["How to play", "On your bike"],
    ["Map 60", "Close"],
    ["Map 60", "Open"],
    ["Map 60", "Today’s map"],
    ["Map 60", "No. 60"],
    [css(".village.home")],
    [css("[data-place='1'] > g:last-child .tag")],
  ]

  for clicks in detours {
    for target in clicks { tab.click(target) }
    expect (heading(tab), onions(tab), tab.count(css(".waiting"))) == shown
  }

  expect tab.count(css(".waiting")) == word.size - 3
}

test "HAMSTER, LACROSSE and STRINGED can be written in the diary" {
  (map, nights, takings): (Int, List<(Str, Str)>, Text) = each(
    (
      236,
      [("N at Scallion Moor for 8p", "matchers"), ("C at Market Relish for 1p", "hamster")],
      "9p",
    ),
    (12, [("E at Broth Abbas for 9p", "lacrosse")], "9p"),
    (37, [("A at Bell Bottom for 1p", "stringed")], "1p"),
  )
  tab = test_tabs.open_tab("/?map={map}")
  for (sale, word) in nights { spend_night(tab, sale, word) }
  expect diary(tab, :word)[1..] == nights.map(night => night.1.upper_ascii())
  expect diary(tab, :takings).last() == takings
}

test "each hint at night gives one more letter, whatever was typed between" {
  tab = open_map_8()
  spend_night(tab, "P at Gravy Hill for 4p", "articles")
  tab.click("Sell C at Stockpot for 9p")
  tab.click("Hint")
  type_letters(tab, "it")
  tab.click("Hint")
  expect remark(tab) == "One word begins with RE." and onions(tab).starts_with("RE")
  for _ in 0..7 { tab.click("Hint") }
  expect remark(tab) == "One word is REALIST." and onions(tab) == "REALIST"
}
