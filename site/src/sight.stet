// All the scrolling and moving of the focus that the page does by itself. How far a thing has to
// scroll to clear the onions or the map is in app.css.
import browser
import ./game
import ./remarks

// The views give these ids to the elements that are brought into sight.
pub const turn_id = "turn"
pub const day_id = "day"
pub const write_id = "write"
pub const takings_id = "takings"
pub const remark_id = "remark"

// On a phone, the pencil makes the map and the signpost change places. If the day doesn't fit the
// window, its heading comes first, since the pencil's button is beside it.
pub fn show_day() {
  Window.scroll_into_view(turn_id)
  Window.scroll_into_view(day_id)
}

// The diary's button has gone, and on a phone it was a long way below the day.
pub fn focus_day() {
  Window.focus(day_id)
  Window.scroll_into_view(day_id)
}

// Enter then writes the word down, whichever button was pressed last.
pub fn focus_write_button() { Window.focus(write_id) }

// On a phone, Home on the map is a long way below. If not all of the turn fits, the figures do.
pub fn show_takings() {
  Window.scroll_into_view(turn_id)
  Window.scroll_into_view(takings_id)
}

// The pencil changes the height and the order of what's above the keyboard's focus.
task keep_focus_in_sight {
  run while game.is_pencilling
  restart on game.plan.stops

  await next_draw()
  document.query_selector("main :focus-visible")?.scroll_into_view(block: :nearest)
}

// In a small window, the remark may be a long way from whatever was pressed.
task show_remark {
  restart on remarks.text

  if remarks.text != "" { Window.scroll_into_view(remark_id) }
}
