// A map as it's being played. The page keeps one of these, so no handler can break its claims.
import ./almanac { Puzzle }
import ./county { home }
import ./hanging { Hanging }
import ./position { Sale }
import ./round { Round, Stop, words_stay_lower_case }
import ./saves { Saves }
import ./words

// A sale isn't part of the round until the onions that it leaves have been hung in a word.
pub data Evening { sale: Sale, hanging: Hanging, hints: Size = 0 }

pub type Play {
  pub readonly puzzle: Puzzle,
  pub readonly round: Round,
  pub readonly evening: Evening? = none,
  pub readonly is_showing_best: Bool = false,
}
  claim @puzzle.is_map_of(@round)
  // The best round isn't given away before the player is home.
  claim if @is_showing_best { @round.is_home }
  // Tonight's sale is a legal one, and the onions are the last word less exactly the letter sold.
  claim if @evening is some(tonight) {
    not @round.is_home
      and @round.position().after(@round.county, tonight.sale) is not none
      and is_permutation(
        tonight.hanging.letters() + [tonight.sale.offer.letter],
        @round.word().bytes,
      )
  }

// Nobody comes home with more than the "Best possible" that's set beside their takings.
pub proof fn best_is_never_beaten(play: Play) {
  claim if play.round.is_home { play.round.takings() <= play.puzzle.best.takings() }
}

pub fn Play.resume(saves: Saves, take puzzle: Puzzle) -> Play {
  claim identical(result.puzzle, puzzle)
  claim result.round == saves.on(puzzle.number).progress.resume(puzzle)
  claim result.evening is none and not result.is_showing_best

  Play { round: saves.on(puzzle.number).progress.resume(puzzle), puzzle }
}

spec fn Play.has_same_round(self, other: Play) -> Bool {
  identical(@puzzle, other.puzzle) and identical(@round, other.round)
}

spec fn Play.has_same_night(self, other: Play) -> Bool {
  @has_same_round(other) and @evening?.sale == other.evening?.sale
}

// Begins the night. Returns false if the sale can't be made, or would leave no word.
pub fn Play.sell(edit self, sale: Sale) -> Bool {
  spec is_day = old @evening is none and not old @round.is_home
  claim result == (is_day and @round.position().after(@round.county, sale) is not none)
  claim if result { @evening?.sale == sale } else { identical(self, old self) }
  claim @has_same_round(old self)

  if @evening is not none or @round.is_home { return false }
  if @round.position().after(@round.county, sale) is none { return false }
  var hanging = Hanging(@round.word())
  hanging.take_off(sale.offer.letter)
  @evening = Evening { sale, hanging }
  true
}

pub fn Play.cancel_sale(edit self) {
  claim @evening is none and @has_same_round(old self)

  @evening = none
}

pub fn Play.toggle_onion(edit self, id: Int) {
  claim @has_same_night(old self)

  if edit @evening is some(tonight) { tonight.hanging.toggle(id) }
}

// Returns false if no onion that's left to pick has this letter.
pub fn Play.pick_letter(edit self, letter: u8) -> Bool {
  claim @has_same_night(old self)

  if edit @evening is some(tonight) { tonight.hanging.pick_letter(letter) } else { false }
}

pub fn Play.put_back_letter(edit self) {
  claim @has_same_night(old self)

  if edit @evening is some(tonight) { tonight.hanging.put_back_last() }
}

pub fn Play.put_back_all(edit self) {
  claim @has_same_night(old self)

  if edit @evening is some(tonight) { tonight.hanging.put_back_all() }
}

pub fn Play.move_onion(edit self, id: Int, to: Size) {
  claim @has_same_night(old self)

  if edit @evening is some(tonight) { tonight.hanging.move(id, to) }
}

pub data Hint { start: Text, is_whole_word: Bool }

// Picks one more letter of a word than the last hint did.
pub fn Play.reveal_letter(edit self) -> Hint? {
  claim @has_same_night(old self)

  edit tonight = try @evening
  word = try words.spelled_by(words.letters_of(tonight.hanging.word())).first()
  tonight.hints += 1
  start = word.first_bytes(tonight.hints)
  @put_back_all()
  for letter in start.bytes { _ = @pick_letter(letter) }
  Hint { start, is_whole_word: start == word }
}

// Ends the night, if the onions spell a word. Nothing else can hold the seller up.
pub fn Play.write_word(edit self) {
  claim if old @evening is some(tonight) {
    stop = Stop { sale: tonight.sale, word: tonight.hanging.word() }
    succeeds == words.is_word(stop.word)
      and if succeeds {
        @round.stops == old @round.stops + [stop] and @evening is none
      }
  }

  claim if fails or old @evening is none { identical(self, old self) }
  claim identical(@puzzle, old @puzzle) and @round.is_home == old @round.is_home

  tonight = @evening else return
  proof words_stay_lower_case(@round, @round.stops.size)
  proof words.one_letter_fewer(@round.word(), tonight.sale.offer.letter, tonight.hanging.word())
  @round.stop_at(Stop { sale: tonight.sale, word: tonight.hanging.word() })
  @evening = none
}

// "Turn back a day", "Turn back to here", and "Start again" or "Ride it again". They all go back to
// the morning after some night, where night 0 is the start. They differ in which night, and when.
pub type WayBack = a_day | to_night(Int) | to_start

// The night that this goes back to, or none if it can't be done now.
fn Play.night_back(self, way: WayBack) -> Int? {
  last = @round.stops.size
  match way {
    :a_day => if last > 0 and not @round.is_home { last - 1 } else { none }
    // The diary's buttons aren't there during a night, and the best round's nights aren't yours.
    :to_night(_) if @evening is not none or @is_showing_best => none
    // By day, the seller is already where the last night was.
    :to_night(night) if night == last and not @round.is_home => none
    :to_night(night) => if 0 <= night <= last { night } else { none }
    :to_start => 0
  }
}

pub fn Play.can_turn_back(self, way: WayBack) -> Bool {
  claim result == match way {
    :a_day => not @round.is_home and not @round.stops.is_empty()
    :to_night(night) => (0 <= night < @round.stops.size
        or (night == @round.stops.size and @round.is_home))
      and @evening is none
      and not @is_showing_best
    :to_start => true
  }

  @night_back(way) is not none
}

// Leaves the round open at an earlier morning, and drops any sale whose word wasn't written down.
pub fn Play.turn_back(edit self, way: WayBack) {
  spec before = old @round
  claim if old @can_turn_back(way) {
    not @round.is_home and @evening is none and not @is_showing_best and match way {
      :a_day => before.stops.last() is some(undone)
        and @round.stops + [undone] == before.stops
        and @round.takings() == before.takings() - undone.sale.offer.price
      :to_night(night) => @round.stops == before.stops[..night]
      :to_start => @round.stops.is_empty()
    }
  } else {
    identical(self, old self)
  }

  claim identical(@puzzle, old @puzzle)

  night = @night_back(way) else return
  @evening = none
  @is_showing_best = false
  @round.turn_back_to(night)
}

pub fn Play.can_ride_home(self) -> Bool { @evening is none and @round.can_ride_home() }

pub fn Play.ride_home(edit self) {
  spec here = (old @round.stops).last()?.sale.village else home
  spec has_road = (old @round.county).roads_from(here).has(home)
  claim @round.is_home == (old @round.is_home or (old @evening is none and has_road))
  claim @round.stops == old @round.stops and identical(self, Play { ..old self, round: @round })

  if @can_ride_home() { @round.ride_home() }
}

pub fn Play.toggle_best(edit self) {
  claim @has_same_night(old self)

  @is_showing_best = @round.is_home and not @is_showing_best
}
