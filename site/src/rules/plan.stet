// A plan is the sales that the player has pencilled, from where the seller is. Finding their words
// is the player's job, so nothing here looks in the word book.
import ./position { Position, Sale }
import ./round { Round }
import ./words

// A sale in pencil, and the letters that it would leave, in alphabetical order.
pub data Pencilled { sale: Sale, letters: List<u8> }

pub type Plan { pub readonly round: Round, pub readonly stops: List<Pencilled> = [] }
  claim every at in 0..@stops.size {
    next_stop(@round, @stops[..at], @stops[at].sale) == some(@stops[at])
  }

fn end_of(round: Round, stops: [Pencilled]) -> Position {
  start = round.position()
  last = stops.last() else return start
  Position {
    place: last.sale.village,
    sold_to: start.sold_to + stops.map(stop => stop.sale.village),
    letters: last.letters,
  }
}

// The stop that a sale makes after these, or none if it isn't allowed there.
fn next_stop(round: Round, earlier: [Pencilled], sale: Sale) -> Pencilled? {
  from = end_of(round, earlier)
  if round.is_home or from.letters.size <= 1 or not from.can_offer(round.county, sale) {
    return none
  }

  Pencilled { sale, letters: try words.without(from.letters, sale.offer.letter) }
}

pub fn Plan.new(take round: Round) -> Plan { Plan { round } }

// What's still ahead on a route from Home, up to the first stop that's no longer allowed. There's
// nothing ahead if the round has been to other villages than the route's, or has come home.
pub fn Plan.along(take round: Round, route: [Sale]) -> Plan {
  nights = round.stops.size
  is_on_route =
    nights <= route.size and route[..nights].map(sale => sale.village) == round.position().sold_to
  var plan = Plan(round)
  if is_on_route { plan.extend(route[nights..]) }
  plan
}

// The whole way from Home, ridden and then pencilled.
pub fn Plan.route(self) -> List<Sale> { @round.stops.map(stop => stop.sale) + @sales() }

// The plan after any move. A night uses up the route's next stop, and turning back returns one.
pub fn Plan.after_move(self, take round: Round) -> Plan { Plan.along(round, @route()) }

pub fn Plan.sales(self) -> List<Sale> { @stops.map(stop => stop.sale) }

pub fn Plan.end(self) -> Position { end_of(@round, @stops) }

// The takings after this many of the plan's stops, counting what's already been earned.
pub fn Plan.takings_after(self, stops: Int) -> Int {
  require 0 <= stops <= @stops.size

  @round.takings() + @stops[..stops].sum(stop => Int(stop.sale.offer.price))
}

pub fn Plan.stop_in(self, village: Int) -> Int? {
  @stops.find_where(stop => stop.sale.village == village)
}

pub fn Plan.can_add(self, sale: Sale) -> Bool { next_stop(@round, @stops, sale) is not none }

pub fn Plan.can_add_more(self) -> Bool {
  @end().nearby_sales(@round.county).any(sale => @can_add(sale))
}

// Whether choosing this tag would change the plan.
pub fn Plan.can_choose(self, sale: Sale) -> Bool {
  at = @stop_in(sale.village) else @stops.size
  next_stop(@round, @stops[..at], sale) is not none
}

// Adds these sales in turn, up to the first that isn't allowed.
fn Plan.extend(edit self, sales: [Sale]) {
  for sale in sales {
    stop = next_stop(@round, @stops, sale) else return
    @stops.push(stop)
  }
}

// A tag adds a stop. In a village that's pencilled, it rubs that stop out or swaps its letter.
pub fn Plan.choose(edit self, sale: Sale) {
  if not @can_choose(sale) { return }
  at = @stop_in(sale.village) else return @extend([sale])
  before = @sales()
  @stops.truncate(at)
  if before[at] != sale { @extend([sale] + before[at + 1..]) }
}

pub fn Plan.rub_out_last(edit self) { _ = @stops.pop() }

pub fn Plan.rub_out(edit self) { @stops.clear() }
