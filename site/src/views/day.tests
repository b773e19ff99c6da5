import test_tabs { BrowserTab, css }
import ../playing {
  best_sales, best_words, diary, heading, is_pencil_on, onions, open_map_8, open_with_plan, pencil,
  planned, remark, spend_night, takings, type_letters, way_home,
}

with test_tabs

test "the signpost lists the villages down the road, but not one that has bought" {
  tab = open_map_8()
  expect tab.texts(css(".arm")) == ["Great Wobble", "Gravy Hill", "Sageford", "Stockpot"]
  tab.click("Sell P at Great Wobble for 8p")
  tab.click("Write it in the diary")
  tab.click("Sell S at Sageford for 2p")
  tab.click("Write it in the diary")
  expect heading(tab) == "Day 3: leaving Sageford" and onions(tab) == "ARTICLE"
  expect tab.texts(css(".arm")) == ["Freewheel", "Upper Crust", "Broth Abbas"]
}

test "a letter that has gone can't be sold again" {
  tab = open_map_8()
  tab.click("Sell P at Gravy Hill for 4p")
  tab.click("Write it in the diary")
  expect tab.is_disabled("Sell P at Peel Green for 6p")
  expect tab.is_enabled("Sell I at Peel Green for 8p")
}

test "a sale that would leave no word is refused, and ruled out for that day alone" {
  tab = open_map_8()
  tab.click("Sell E at Sageford for 7p")
  expect remark(tab) == "Without that E, the rest spell nothing in the word book."
  expect onions(tab) == "PARTICLES" and tab.is_disabled("Sell E at Sageford for 7p")
  tab.click("Sell P at Great Wobble for 8p")
  tab.click("Write it in the diary")
  expect remark(tab) == "" and tab.is_enabled("Sell E at Sageford for 7p")
}

test "turning back a day brings the onion back" {
  tab = open_map_8()
  tab.click("Sell P at Gravy Hill for 4p")
  tab.click("Write it in the diary")
  tab.click("Turn back a day")
  expect heading(tab) == "Day 1: leaving Home" and onions(tab) == "PARTICLES"
}

test "a whole plan is kept, followed home for 55p, and comes back to be ridden again" {
  set_time_limit(120s)
  tab = open_with_plan(best_sales)
  whole = planned(tab)
  expect whole.size == 8 and whole[7] == "8, Great Wobble, S 9p, A, 55p"
  expect way_home(tab) == "Home is 1 road away." and tab.count(css(".warning")) == 0
  expect tab.count(css(".tag.open")) == 0 and tab.count(css(".signpost")) == 0
  expect playing.prompt(tab) == "Nothing can be pencilled after Great Wobble." and remark(tab) == ""
  expect not tab.screen().lower_ascii().contains("best")

  tab.reload()
  tab.visit("/?map=2")
  tab.visit("/?map=8")
  expect planned(tab) == whole and not is_pencil_on(tab)
  for night, word in best_words {
    tab.click("Follow the plan")
    type_letters(tab, word)
    tab.press("enter")
    expect planned(tab) == whole[night + 1..]
  }

  tab.click("Ride home")
  expect tab.texts(css(".turn dd")) == ["55p", "55p"] and planned(tab) == []
  tab.click("Ride it again")
  expect heading(tab) == "Day 1: leaving Home" and onions(tab) == "PARTICLES"
  expect planned(tab) == whole and diary(tab, :word) == ["PARTICLES"]
}

test "stops that leave no word are pencilled like any others, and refused only when followed" {
  tab = open_with_plan(["E at Sageford for 7p", "C at Broth Abbas for 7p"])
  both: List<Text> = ["1, Sageford, E 7p, ACILPRST, 7p", "2, Broth Abbas, C 7p, AILPRST, 14p"]
  for _ in 0..2 {
    expect planned(tab) == both and remark(tab) == ""
    tab.click("Follow the plan")
    expect remark(tab) == "Without that E, the rest spell nothing in the word book."
    expect heading(tab) == "Day 1: leaving Home" and planned(tab) == both and not is_pencil_on(tab)
    tab.click("Plan")
  }

  tab.click("Rub it out")
  pencil(tab, ["E at Sageford for 7p"])
  expect planned(tab) == both[..1]
}

test "a night at the first village with another letter keeps the stops that are still allowed" {
  tab = open_with_plan(best_sales)
  tab.click("Plan")
  spend_night(tab, "T at Gravy Hill for 6p", "replicas")
  expect planned(tab) == [
    "2, Stockpot, C 9p, AEILPRS, 15p",
    "3, Peel Green, I 8p, AELPRS, 23p",
    "4, Sizzlewick, R 7p, AELPS, 30p",
  ]
}

test "a sale elsewhere leaves the plan whole until its word is written" {
  tab = open_with_plan(best_sales)
  whole = planned(tab)
  tab.click("Follow the plan")
  tab.click("Undo the sale")
  tab.click("Sell S at Great Wobble for 9p")
  expect planned(tab) == whole and not tab.is_visible("Plan")
  tab.click("Write it in the diary")
  expect onions(tab) == "PARTICLE" and planned(tab) == []
  tab.click("Turn back a day")
  expect planned(tab) == ["1, Great Wobble, S 9p, ACEILPRT, 9p"]
}

test "asking the way ignores the plan" {
  tab = open_with_plan(["S at Great Wobble for 9p"])
  tab.click("Ask the way")
  expect remark(tab) == "For the most money from here, sell P at Gravy Hill."
}

test "a seller with no sale and no road home is stranded" {
  tab = open_map_8()
  spend_night(tab, "P at Gravy Hill for 4p", "articles")
  spend_night(tab, "C at Stockpot for 9p", "realist")
  spend_night(tab, "T at Chive End for 7p", "serial")
  spend_night(tab, "L at Broth Abbas for 4p", "raise")
  spend_night(tab, "I at Sageford for 1p", "ears")
  expect tab.is_visible("Ride home early")
  spend_night(tab, "R at Freewheel for 8p", "sea")
  spend_night(tab, "E at Bulbridge for 3p", "as")
  expect heading(tab) == "Stranded at Bulbridge"
  expect not tab.is_visible("Ride home early") and tab.count(css(".tag.open")) == 0
  tab.click(css(".village.home"))
  tab.click("Start again")
  expect onions(tab) == "PARTICLES"
}

fn buttons(tab: BrowserTab) -> List<Text> { tab.texts(css(".turn button")) }

test "with no sale left but a road home, the seller isn't stranded" {
  tab = open_map_8()
  spend_night(tab, "T at Great Wobble for 4p", "replicas")
  spend_night(tab, "R at Freewheel for 8p", "special")
  tab.click("Sell S at Sageford for 2p")
  expect playing.prompt(tab)
    == "The S fetched 2p. The rest make 1 word. Type, tap or drag them into order."
  type_letters(tab, "plaice")
  tab.press("enter")
  expect heading(tab) == "Day 4: leaving Sageford"
  expect playing.prompt(tab) == "No sale down the road would leave a word."
  expect buttons(tab) == ["Plan", "Ride home early", "Turn back a day"]
}

test "a stranded seller is told why, and can only plan, turn back or start again" {
  tab = open_map_8()
  spend_night(tab, "P at Great Wobble for 8p", "articles")
  spend_night(tab, "S at Sageford for 2p", "article")
  spend_night(tab, "E at Freewheel for 8p", "citral")
  expect heading(tab) == "Stranded at Freewheel"
  expect playing.prompt(tab) == "No sale down the road would leave a word, and home is too far."
  expect buttons(tab) == ["Plan", "Turn back a day", "Start again"]
}

test "a seller with one onion and no road home is stranded, and has nothing to pencil" {
  set_time_limit(120s)
  tab = open_map_8()
  spend_night(tab, "P at Great Wobble for 8p", "articles")
  spend_night(tab, "I at Freewheel for 2p", "scarlet")
  spend_night(tab, "S at Sageford for 2p", "claret")
  spend_night(tab, "R at Upper Crust for 7p", "cleat")
  spend_night(tab, "T at Scallion Moor for 4p", "lace")
  spend_night(tab, "E at Spoke Poges for 9p", "lac")
  spend_night(tab, "C at Broth Abbas for 7p", "la")
  tab.click("Sell L at Chive End for 1p")
  expect playing.prompt(tab) == "The L fetched 1p. The last onion is a word by itself."
  tab.click("Write it in the diary")
  expect heading(tab) == "Stranded at Chive End" and takings(tab) == "40p"
  expect playing.prompt(tab)
    == "The last onion is for the soup, but no road from here leads straight home."
  tab.click("Plan")
  expect playing.prompt(tab) == "Nothing can be pencilled after Chive End."
  expect tab.texts(css(".plan p"))
    == ["Nothing is pencilled yet.", "Home is 2 roads away, with too few onions to get there."]
}

test "a stranded seller can still pencil, and starting again keeps the whole route" {
  tab = open_map_8()
  spend_night(tab, "S at Gravy Hill for 2p", "particle")
  spend_night(tab, "T at Stockpot for 1p", "replica")
  spend_night(tab, "L at Chive End for 1p", "pacier")
  expect heading(tab) == "Stranded at Chive End"
  tab.click("Plan")
  expect tab.texts(css(".signpost button:enabled")) == ["C 7p", "E 8p", "C 4p", "E 9p", "R 7p"]
  pencil(tab, ["E at Sizzlewick for 9p"])
  tab.click("Start again")
  expect planned(tab) == [
    "1, Gravy Hill, S 2p, ACEILPRT, 2p",
    "2, Stockpot, T 1p, ACEILPR, 3p",
    "3, Chive End, L 1p, ACEIPR, 4p",
    "4, Sizzlewick, E 9p, ACIPR, 13p",
  ]
}
