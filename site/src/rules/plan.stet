// A plan is the sales that the player has pencilled, from where the seller is. Finding their words
// is the player's job, so nothing here looks in the word book.
import ./county { home }
import ./position { Position, Sale }
import ./round { Round, Stop, follows, position_after }
import ./words

// A sale in pencil, and the letters that it would leave, in alphabetical order.
pub data Pencilled { sale: Sale, letters: List<u8> }

pub type Plan { pub readonly round: Round, pub readonly stops: List<Pencilled> = [] }
  claim every at in 0..@stops.size {
    next_stop(@round, @stops[..at], @stops[at].sale) == some(@stops[at])
  }

fn end_of(round: Round, stops: [Pencilled]) -> Position {
  start = round.position()
  last = stops.last() else return start
  Position {
    place: last.sale.village,
    sold_to: start.sold_to + stops.map(stop => stop.sale.village),
    letters: last.letters,
  }
}

// The stop that a sale makes after these, or none if it isn't allowed there.
fn next_stop(round: Round, earlier: [Pencilled], sale: Sale) -> Pencilled? {
  from = end_of(round, earlier)
  if round.is_home or from.letters.size <= 1 or not from.can_offer(round.county, sale) {
    return none
  }

  Pencilled { sale, letters: try words.without(from.letters, sale.offer.letter) }
}

// The plan has these sales, up to the first that isn't allowed.
pub spec fn Plan.keeps_what_is_allowed_of(self, sales: [Sale]) -> Bool {
  @stops.size <= sales.size
    and @sales() == sales[..@stops.size]
    and (@stops.size == sales.size or not @can_add(sales[@stops.size]))
}

pub fn Plan.new(take round: Round) -> Plan { Plan { round } }

// What's still ahead on a route from Home, up to the first stop that's no longer allowed. There's
// nothing ahead if the round has been to other villages than the route's, or has come home.
pub fn Plan.along(round: Round, route: [Sale]) -> Plan {
  spec ridden = round.stops.size
  claim identical(result.round, round)
  claim if ridden <= route.size
      and every night in 0..ridden { route[night].village == round.stops[night].sale.village } {
    result.keeps_what_is_allowed_of(route[ridden..])
  } else {
    result.stops.is_empty()
  }

  nights = round.stops.size
  is_on_route =
    nights <= route.size and route[..nights].map(sale => sale.village) == round.position().sold_to
  var plan = Plan(round)
  if is_on_route { plan.extend(route[nights..]) }
  plan
}

// The whole way from Home, ridden and then pencilled.
pub fn Plan.route(self) -> List<Sale> { @round.stops.map(stop => stop.sale) + @sales() }

// The plan after any move. A night uses up the route's next stop, and turning back returns one.
pub fn Plan.after_move(self, round: Round) -> Plan { Plan.along(round, @route()) }

pub fn Plan.sales(self) -> List<Sale> { @stops.map(stop => stop.sale) }

pub fn Plan.end(self) -> Position { end_of(@round, @stops) }

// The takings after this many of the plan's stops, counting what's already been earned.
pub fn Plan.takings_after(self, stops: Int) -> Int {
  require 0 <= stops <= @stops.size

  @round.takings() + @stops[..stops].sum(stop => Int(stop.sale.offer.price))
}

// The night that the stop at this index would be, counting on from those that have been ridden.
pub fn Plan.night_of(self, at: Int) -> Int { @round.stops.size + at + 1 }

pub fn Plan.stop_in(self, village: Int) -> Int? {
  @stops.find_where(stop => stop.sale.village == village)
}

pub fn Plan.can_add(self, sale: Sale) -> Bool { next_stop(@round, @stops, sale) is not none }

pub fn Plan.can_add_more(self) -> Bool {
  @end().nearby_sales(@round.county).any(sale => @can_add(sale))
}

// Whether choosing this tag would change the plan.
pub fn Plan.can_choose(self, sale: Sale) -> Bool {
  at = @stop_in(sale.village) else @stops.size
  next_stop(@round, @stops[..at], sale) is not none
}

// Adds these sales in turn, up to the first that isn't allowed.
fn Plan.extend(edit self, sales: [Sale]) {
  claim identical(@round, old @round) and @stops.size >= old @stops.size
  claim @keeps_what_is_allowed_of(old @sales() + sales)

  for sale in sales {
    stop = next_stop(@round, @stops, sale) else return
    @stops.push(stop)
  }
}

// A tag adds a stop. In a village that's pencilled, it rubs that stop out or swaps its letter.
pub fn Plan.choose(edit self, sale: Sale) {
  spec earlier = old @sales()
  spec is_bought = (old @round).county.offers_at(sale.village).has(sale.offer)
  claim identical(@round, old @round)
  claim match earlier.find_where(other => other.village == sale.village) {
    none => @sales() == if old @can_add(sale) { earlier + [sale] } else { earlier }
    some(stop) if earlier[stop] == sale => @sales() == earlier[..stop]
    some(stop) => if is_bought
        and end_of(@round, (old @stops)[..stop]).letters.has(sale.offer.letter) {
      @stops.size > stop and @keeps_what_is_allowed_of(earlier.with_item_at(stop, sale))
    } else {
      @stops == old @stops
    }
  }

  if not @can_choose(sale) { return }
  at = @stop_in(sale.village) else return @extend([sale])
  before = @sales()
  @stops.truncate(at)
  if before[at] != sale { @extend([sale] + before[at + 1..]) }
}

pub fn Plan.rub_out_last(edit self) {
  claim identical(@round, old @round) and @stops == (old @stops)[..max(old @stops.size - 1, 0)]

  _ = @stops.pop()
}

pub fn Plan.rub_out(edit self) {
  claim identical(@round, old @round) and @stops.is_empty()

  @stops.clear()
}

// The pencil's rules in the player's words, which don't lean on how a stop is decided.
spec fn keeps_the_rules(round: Round, earlier: [Pencilled], sale: Sale) -> Bool {
  from = earlier.last()?.sale.village else (round.stops.last()?.sale.village else home)
  letters = earlier.last()?.letters else words.letters_of(round.word())
  not round.is_home
    and round.county.roads_from(from).has(sale.village)
    and round.county.offers_at(sale.village).has(sale.offer)
    and sale.village != home
    and round.stops.all(stop => stop.sale.village != sale.village)
    and earlier.all(stop => stop.sale.village != sale.village)
    and letters.has(sale.offer.letter)
    and letters.size > 1
}

pub proof fn every_stop_keeps_the_rules(plan: Plan, at: Int) {
  require 0 <= at < plan.stops.size

  spec stop = plan.stops[at]
  spec before = if at == 0 { plan.round.word().bytes } else { plan.stops[at - 1].letters }
  claim keeps_the_rules(plan.round, plan.stops[..at], stop.sale)
  claim is_permutation(stop.letters + [stop.sale.offer.letter], before)
}

pub proof fn letters_stay_in_order(plan: Plan, at: Int) {
  require 0 <= at < plan.stops.size

  spec letters = plan.stops[at].letters
  claim every later in 0..letters.size {
    every earlier in 0..later { letters[earlier] <= letters[later] }
  }

  if at > 0 { letters_stay_in_order(plan, at - 1) }
}

// So the word book and the best round have no say in what's offered.
pub proof fn every_fair_stop_is_offered(plan: Plan, sale: Sale) {
  claim plan.can_add(sale) == keeps_the_rules(plan.round, plan.stops, sale)
}

// With any words for its letters, the game accepts each stop in turn, for the takings shown.
pub proof fn can_be_ridden(plan: Plan, nights: [Stop], at: Int) {
  require 0 <= at < nights.size <= plan.stops.size
  require every night in 0..nights.size {
    nights[night].sale == plan.stops[night].sale
      and words.letters_of(nights[night].word) == plan.stops[night].letters
      and words.is_word(nights[night].word)
  }

  claim not plan.round.is_home
  claim follows(plan.round.county, plan.round.stops + nights[..at], nights[at])
  claim (plan.round.stops + nights[..=at]).sum(stop => Int(stop.sale.offer.price))
    == plan.takings_after(at + 1)

  spec ridden = plan.round.stops + nights[..at]
  prove position_after(plan.round.county, ridden) == end_of(plan.round, plan.stops[..at])
}

pub proof fn a_night_uses_up_the_first_stop(plan: Plan, round: Round, night: Stop) {
  require round.stops == plan.round.stops + [night]

  claim if plan.stops.first()?.sale.village == night.sale.village {
    plan.after_move(round).keeps_what_is_allowed_of(plan.sales()[1..])
  } else {
    plan.after_move(round).stops.is_empty()
  }
}

// This covers turning back a day or to any night, and a round that's started again.
pub proof fn undone_sales_go_in_front(plan: Plan, round: Round) {
  require identical(round.county, plan.round.county) and not round.is_home
  require round.stops.is_prefix_of(plan.round.stops)

  spec undone = plan.round.stops[round.stops.size..].map(stop => stop.sale)
  claim plan.after_move(round).sales() == undone + plan.sales()

  spec moved = plan.after_move(round)
  retraces_the_route(plan, moved, moved.stops.size)
  spec reached = round.stops.size + moved.stops.size
  if reached < plan.route().size { route_goes_on(plan, reached) }
}

// Where the seller is after this many nights of a route, whether they're ridden or pencilled.
spec fn Plan.position_on_route(self, nights: Int) -> Position {
  ridden = @round.stops.size
  if nights < ridden { return position_after(@round.county, @round.stops[..nights]) }
  end_of(@round, @stops[..nights - ridden])
}

// A night that was ridden keeps the pencil's rules, just as one that was pencilled does.
proof fn route_goes_on(plan: Plan, night: Int) {
  require 0 <= night < plan.round.stops.size + plan.stops.size

  spec from = plan.position_on_route(night)
  spec to = plan.position_on_route(night + 1)
  spec sale = plan.route()[night]
  claim from.can_offer(plan.round.county, sale)
  claim words.without(from.letters, sale.offer.letter) == some(to.letters)
  claim to.place == sale.village and to.sold_to == from.sold_to + [sale.village]
  claim from.letters.size > 1
}

// A plan that sets out from earlier on a route, with the same sales, gets to the same positions.
proof fn retraces_the_route(plan: Plan, other: Plan, stops: Int) {
  spec start = other.round.stops.size

  require identical(other.round.county, plan.round.county)
  require other.round.stops.is_prefix_of(plan.round.stops) and 0 <= stops <= other.stops.size
  require other.keeps_what_is_allowed_of(plan.route()[start..])
  decreases stops

  claim end_of(other.round, other.stops[..stops]) == plan.position_on_route(start + stops)

  if stops > 0 {
    retraces_the_route(plan, other, stops - 1)
    route_goes_on(plan, start + stops - 1)
  }
}
