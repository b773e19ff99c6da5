// The state of the game, and all that the player can do to it.
import locale
import router
import ./rules/almanac { MapNumber }
import ./rules/round { Round }

pub var number = linked_number() else todays_number()

pub live puzzle = almanac.puzzle(@number)
pub live county = @puzzle.best.county
pub live round = Round(@county)

pub fn todays_number() -> MapNumber {
  MapNumber.of(locale.local_date(Clock.now())?.day_of_year() else 1) else 1
}

fn linked_number() -> MapNumber? {
  text = try router.query("map")
  MapNumber.of(try text.to_int())
}
