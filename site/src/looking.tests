// Helpers for the page tests that ask what can be seen in a window of a given size.
import test_tabs { BoundingBox, BrowserTab, css }

// All that can stay put as the page scrolls: the onions, the map and the warning about saving.
const covers = ".handlebars, .atlas, .toast"

pub fn is_in_window(box: BoundingBox, width: Int, height: Int) -> Bool {
  0.0 <= box.x <= F64(width) - box.width and 0.0 <= box.y <= F64(height) - box.height
}

// The target is on the page and inside the window, and nothing is laid over it.
pub fn expect_in_sight(tab: BrowserTab, target: Str, width: Int, height: Int) {
  over = tab.bounding_boxes(css(covers))
  for box in tab.bounding_boxes(target) {
    expect is_in_window(box, width, height) and not over.any(cover => cover.overlaps(box))
  }
}

// Presses Tab, or another key, until a button has the focus. Each on the way has to be in sight.
pub fn tab_to(tab: BrowserTab, target: Str, width: Int, height: Int, key: Str = "tab") {
  for _ in 0..30 {
    if tab.is_focused(target) { return }
    tab.press(key)
    focused = css("main button:focus")
    if tab.count(focused) > 0 { expect_in_sight(tab, focused, width, height) }
  }

  expect tab.is_focused(target)
}

// No button is cut off by its sheet, has words that spill out of it, or laps over another.
pub fn expect_whole_buttons(tab: BrowserTab) {
  expect not tab.overflows_horizontally(css("html, .turn, .turn button, .plan, .plan button"))
  for sheet in [".turn", ".plan"] {
    if tab.count(css("{sheet} button")) == 0 { continue }
    (edge, buttons) = (tab.bounding_box(css(sheet)), tab.bounding_boxes(css("{sheet} button")))
    for at, box in buttons {
      expect box.x >= edge.x and box.x + box.width <= edge.x + edge.width
      expect not buttons[..at].any(other => other.overlaps(box))
    }
  }
}

// A finished round's diary has nothing cut off or to scroll to, and no button laps over the next.
pub fn expect_whole_diary(tab: BrowserTab) {
  expect not tab.overflows_horizontally(css("html, .diary, .diary :has(> table), .diary td"))
  sheet = tab.bounding_box(css(".diary"))
  buttons = tab.bounding_boxes(css(".diary tbody button"))
  expect buttons.size == 9
  for at, box in buttons {
    expect box.x + box.width <= sheet.x + sheet.width and box.width >= 24.0 and box.height >= 24.0
    expect at == 0 or not box.overlaps(buttons[at - 1])
  }
}
