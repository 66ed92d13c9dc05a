// A helper's trip to one street, as a plain value: who is on it, what fits, and who owes what.
import server/store
import ../share/money { Price, Usd }
import ../share/terms { Minutes, Terms }
import ../share/words { Title }
import ./fitting

// A job is `planned` until someone marks it done or not done, and has no outcome until then.
pub type Outcome = planned | done | not_done

// A job as it was agreed. It keeps its title, so that a bill still reads well if the job is
// removed. An outcome that was saved without `is_marked_by_household` counts as the helper's.
pub data Booking {
  job_id: Text,
  title: Title,
  price: Price,
  minutes: Minutes,
  outcome: Outcome = :planned,
  is_marked_by_household: Bool = false,
}

pub Booking is store.Row { is_marked_by_household as "is_households_answer" }

pub fn Booking.charge(self) -> Usd {
  if @outcome is :not_done { 0.00 } else { @price }
}

// A household's reply to the time that's proposed.
pub type YesOrNo = yes | no

// One household's part in a visit. It has a `turn` if the helper has set an order since it joined.
// Those who leave take their turns with them, so there may be gaps.
pub data Stop {
  household_id: Text,
  bookings: List<Booking>,
  is_paid: Bool = false,
  reply: YesOrNo? = none,
  turn: Size? = none,
}

pub fn Stop.minutes(self) -> Int { @bookings.sum(booking => booking.minutes) }

// What the household's jobs cost, apart from its share of the fee.
pub fn Stop.price(self) -> Usd {
  claim result.units == @cents_charged()

  @bookings.sum(booking => booking.charge())
}

// What claims compare a bill with: the agreed price of each job, unless it wasn't done.
pub spec fn Stop.cents_charged(self) -> Int {
  @bookings.sum(booking => if booking.outcome is :not_done { 0 } else { booking.price.units })
}

// Whether its bill can no longer change.
pub fn Stop.is_final(self) -> Bool { @bookings.all(booking => booking.outcome != :planned) }

// The stops are in the order that their households joined, which decides who pays the odd cents.
// `round` gives the order that the helper takes them in. A visit that has no stops left is off.
// `proposed` stays after it has run out, so ask `proposal` whether there is one.
pub data Visit {
  helper_id: Text,
  street_id: Text,
  terms: Terms,
  stops: List<Stop> = [],
  proposed: Moment? = none,
} where stops.sum(stop => stop.minutes()) <= terms.length

// The households that a helper saw on a visit when they chose to call it off, or chose its order.
// They're in the order that they joined.
pub data Roster { visit_id: Text, household_ids: List<Text> }

pub fn Visit.roster(self, visit_id: Str) -> Roster {
  Roster { visit_id, household_ids: @stops.map(stop => stop.household_id) }
}

pub type Stage = upcoming | under_way | over | called_off

pub fn Visit.stage(self, now: Moment) -> Stage {
  if @stops.is_empty() { return :called_off }
  if now < @terms.starts { :upcoming } else if now < @terms.ends() { :under_way } else { :over }
}

// A clock that's put back can't reopen a visit on which a job has an outcome, or a bill is paid.
pub fn Visit.has_begun(self, now: Moment) -> Bool {
  now >= @terms.starts
    or @stops.any(stop => stop.is_paid or stop.bookings.any(booking => booking.outcome != :planned))
}

// Until this ends, its helper may move it or set the order of its round.
pub fn Visit.is_still_to_come(self, now: Moment) -> Bool {
  not @stops.is_empty() and not @has_begun(now)
}

// The terms that its helper proposes moving it to, until either start arrives or it's off.
pub fn Visit.proposal(self, now: Moment) -> Terms? {
  claim result == fitting.open_proposal(self, now).map(starts => Terms { ..@terms, starts })

  starts = try @proposed
  if now < starts and @is_still_to_come(now) { @terms.at(starts) } else { none }
}

// The replies go too, since they were to the time that was proposed before.
pub fn Visit.with_proposed(self, proposed: Moment?) -> Visit {
  Visit { ..self, proposed, stops: @stops.map(stop => Stop { ..stop, reply: none }) }
}

// The visit as it would be at the new time, with just the households that have said yes.
pub fn Visit.moved_to(self, starts: Moment) -> Visit {
  claim result.helper_id == @helper_id and result.street_id == @street_id
  claim result.terms == Terms { ..@terms, starts } and result.proposed is none

  // They keep their order and their jobs, and nobody else comes.
  claim result.stops.map(stop => stop.household_id)
    == @stops.filter(stop => stop.reply == :yes).map(stop => stop.household_id)
  claim every stop in result.stops {
    any agreed in @stops {
      agreed.reply == :yes and identical(stop, Stop { ..agreed, reply: none })
    }
  }

  claim every agreed in @stops {
    if agreed.reply == :yes {
      any stop in result.stops { identical(stop, Stop { ..agreed, reply: none }) }
    }
  }

  claim if every stop in @stops { stop.reply == :yes } { result.stops.size == @stops.size }

  coming = @stops.filter(stop => stop.reply == :yes)
  Visit { ..self, terms: @terms.at(starts), stops: coming }.with_proposed(none)
}

pub fn Visit.staying_behind(self) -> List<Stop> { @stops.filter(stop => stop.reply != :yes) }

pub fn Visit.bookings(self) -> List<Booking> { @stops.flat_map(stop => stop.bookings) }

pub fn Visit.can_be_called_off(self) -> Bool {
  @stops.all(stop => not stop.is_paid and stop.bookings.all(booking => booking.outcome != :done))
}

// Whether every job was marked not done by its own household, and nobody has paid.
pub fn Visit.is_no_show(self) -> Bool {
  @stops.all(
    stop => not stop.is_paid and stop.bookings.all(booking => {
      booking.outcome is :not_done and booking.is_marked_by_household
    })
  )
}

// Whether nothing more is to be done or paid.
pub fn Visit.is_settled(self) -> Bool { @stops.all(stop => stop.is_paid) }

pub fn Visit.minutes_left(self) -> Int { @terms.length - @stops.sum(stop => stop.minutes()) }

pub fn Visit.has_room(self, now: Moment, minutes: Minutes) -> Bool {
  not @stops.is_empty() and not @has_begun(now) and minutes <= @minutes_left()
}

// How many households joined before this one, if it's on the visit.
pub fn Visit.place_of(self, household_id: Str) -> Size? {
  claim if result is some(place) {
    @stops[place].household_id == household_id
  } else {
    every stop in @stops { stop.household_id != household_id }
  }

  @stops.find_where(stop => stop.household_id == household_id)
}

// Returns the place of the job's stop, and its position among that stop's bookings.
pub fn Visit.find_job(self, job_id: Str) -> (Size, Size)? {
  place = try @stops.find_where(stop => stop.bookings.any(booking => booking.job_id == job_id))
  (place, try @stops[place].bookings.find_where(booking => booking.job_id == job_id))
}

// Each stop's share of the call-out fee.
pub fn Visit.shares(self) -> List<Usd> {
  claim result.size == @stops.size
  claim @stops.is_empty() or result.sum(share => share.units) == @terms.fee.units

  // The shares are equal to within a cent, and the odd cents go to the earliest. Only one list of
  // shares does that and adds up to the fee.
  claim every later in 0..@stops.size {
    every earlier in 0..later { 0 <= result[earlier].units - result[later].units <= 1 }
  }

  claim every share in result { 0 <= share <= @terms.fee }

  money.split(@terms.fee, @stops.size)
}

// All that the household at this place owes.
pub fn Visit.total_at(self, place: Size) -> Usd {
  claim result.units == @shares()[place].units + @stops[place].cents_charged()

  // Sharing never costs a household more than calling the helper out alone would have.
  claim 0
    <= result.units
    <= @terms.fee.units + @stops[place].bookings.sum(booking => booking.price.units)

  @stops[place].price() + @shares()[place]
}

fn Visit.places(self) -> List<Size> { List.filled_by(@stops.size, place => Size(place)) }

// The lowest goes first. Those who have no turn go last, in the order that they joined.
fn Visit.rank(self, place: Size) -> (Int, Size) { (@stops[place].turn else Int.max_value(), place) }

// The stops' places, in the order that the helper goes round.
pub fn Visit.round(self) -> List<Size> {
  claim @is_round(result)

  @places().sorted_by(place => @rank(place))
}

// What claims compare a round with: it has each stop once and nothing else, with those ahead first.
pub spec fn Visit.is_round(self, places: [Size]) -> Bool {
  places.size == @stops.size
    and every place in places { place < @stops.size }
    and every place in 0..@stops.size {
      any listed in places { listed == place }
    }
    and every later in 0..places.size {
      every earlier in 0..later { @is_ahead(places[earlier], places[later]) }
    }
}

// Whether the helper goes to the stop at `place` before the one at `other`. Those that they put in
// order come first, and then the rest as they joined.
pub spec fn Visit.is_ahead(self, place: Int, other: Int) -> Bool {
  match (@stops[place].turn, @stops[other].turn) {
    (some(turn), some(others)) => turn < others or (turn == others and place < other)
    (some(_), none) => true
    (none, some(_)) => false
    (none, none) => place < other
  }
}

// Returns none unless `household_ids` has each household on the visit once, and no other.
pub fn Visit.in_order(self, household_ids: [Text]) -> Visit? {
  claim (result is not none) == is_permutation(household_ids, @stops.map(stop => stop.household_id))
  claim if result is some(ordered) { ordered.is_reordering_of(self, household_ids) }

  if household_ids.sorted() != @stops.map(stop => stop.household_id).sorted() { return none }
  stops = @stops.map(stop => Stop { ..stop, turn: household_ids.find(stop.household_id) })
  Visit { ..self, stops }
}

// The round is in the order of `household_ids`, and nothing but the turns has changed.
pub spec fn Visit.is_reordering_of(self, was: Visit, household_ids: [Text]) -> Bool {
  identical(self, Visit { ..was, stops: @stops })
    and @stops.size == was.stops.size
    and every place, stop in @stops {
      identical(stop, Stop { ..was.stops[place], turn: stop.turn })
        and stop.turn is some(turn)
        and turn < household_ids.size
        and household_ids[turn] == stop.household_id
    }
}

fn Visit.minutes_ahead_of(self, place: Size) -> Int {
  @places().sum(other => if @rank(other) < @rank(place) { @stops[other].minutes() } else { 0 })
}

// When the helper should reach this stop.
pub fn Visit.expected_at(self, place: Size) -> Moment {
  claim @is_time_of(place, result)

  @terms.starts + 1m * @minutes_ahead_of(place)
}

// What claims compare an "Around" time with: the start, plus the minutes of the households ahead.
// No Moment is later than 2^59 microseconds.
pub spec fn Visit.is_time_of(self, place: Int, time: Moment) -> Bool {
  time.micros() == min(@terms.starts.micros() + @wait_for(place) * 60_000_000, 1 << 59)
}

spec fn Visit.wait_for(self, place: Int) -> Int {
  range_list(0, @stops.size)
    .sum(other => if @is_ahead(other, place) { @stops[other].minutes() } else { 0 })
}

// The helper is never expected at two doors at once, or to work outside the visit's own time.
pub proof fn times_are_apart(visit: Visit, place: Size, other: Size) {
  require place < visit.stops.size and other < visit.stops.size

  spec done = visit.wait_for(place) + visit.stops[place].minutes()
  claim 0 <= visit.wait_for(place) and done <= visit.terms.length
  claim place == other
    or done <= visit.wait_for(other)
    or visit.wait_for(other) + visit.stops[other].minutes() <= visit.wait_for(place)
}

// What the households save together, by not each paying the whole fee.
pub fn Visit.saving(self) -> Usd { Usd(@terms.fee) * max(0, @stops.size - 1) }

// The share of a household that isn't on the visit yet, if it were to join now.
pub fn Visit.next_share(self) -> Usd { money.share_at(@terms.fee, @stops.size + 1, @stops.size) }

// How much more of the fee the household would owe if it added a job now.
pub fn Visit.extra_share(self, household_id: Str) -> Usd {
  if @place_of(household_id) is none { @next_share() } else { 0.00 }
}

// Returns false if the job doesn't fit.
pub fn Visit.add(edit self, household_id: Str, take booking: Booking) -> Bool {
  spec taken = (old @stops).sum(stop => stop.bookings.sum(other => other.minutes))
  claim result == (taken + booking.minutes <= @terms.length)
  claim @helper_id == old @helper_id and @street_id == old @street_id and @terms == old @terms
  claim @proposed == old @proposed
  claim if result {
    @minutes_left() == old @minutes_left() - booking.minutes
  } else {
    identical(self, old self)
  }

  // A household has one stop, and so one share, however many jobs it adds. Nobody loses their
  // place.
  claim @stops.size
    == (old @stops).size + if result and (old @place_of(household_id)) is none { 1 } else { 0 }
  claim every place in 0..(old @stops).size {
    @stops[place].household_id == (old @stops)[place].household_id
  }

  // Everyone keeps their turn in the round, and a newcomer goes last.
  claim every place, stop in old @stops { @stops[place].turn == stop.turn }
  claim if @stops.size > (old @stops).size {
    every place in 0..(old @stops).size { @is_ahead(place, (old @stops).size) }
  }

  // A newcomer gets the share that it was promised, and any other household keeps its own.
  claim if result {
    @place_of(household_id) is some(ours)
      and @shares()[ours] == match old @place_of(household_id) {
        some(place) => (old @shares())[place]
        none => old @next_share()
      }
      and identical(@stops[ours].bookings.last(), some(booking))
  }

  // Nobody who was already on the visit pays more of the fee, or has their jobs changed.
  claim every place, stop in old @stops {
    @shares()[place] <= (old @shares())[place]
      and (stop.household_id == household_id or identical(@stops[place], stop))
  }

  // A new household lowers every share, unless the fee is only a few cents.
  claim if @stops.size > (old @stops).size and @terms.fee.units >= @stops.size * @stops.size {
    every place in 0..(old @stops).size { @shares()[place] < (old @shares())[place] }
  }

  if booking.minutes > @minutes_left() { return false }
  match @place_of(household_id) {
    some(place) => @stops[place].bookings.push(booking)
    none => @stops.push(Stop { household_id, bookings: [booking] })
  }

  true  // allow(slow-guard): a visit has only a few jobs to add up.
}

// A household keeps its place for as long as it has a job on the visit.
pub fn Visit.remove(edit self, household_id: Str, job_id: Str) {
  claim @helper_id == old @helper_id and @street_id == old @street_id and @terms == old @terms
  claim @proposed == old @proposed

  // Just that job goes, and its minutes are free again. The other stops stay, in the same order.
  claim if (old @place_of(household_id)) is some(ours) {
    stop = (old @stops)[ours]
    kept = stop.bookings.filter(booking => booking.job_id != job_id)
    next = if kept.is_empty() { ours } else { ours + 1 }
    @stops.size == (old @stops).size - if kept.is_empty() { 1 } else { 0 }
      and identical(@stops[..ours], (old @stops)[..ours])
      and identical(@stops[next..], (old @stops)[ours + 1..])
      and (kept.is_empty() or identical(@stops[ours], Stop { ..stop, bookings: kept }))
      and @minutes_left()
        == old @minutes_left() + stop.minutes() - kept.sum(booking => booking.minutes)
  } else {
    identical(self, old self)
  }

  place = @place_of(household_id) else return
  @stops[place].bookings.retain(booking => booking.job_id != job_id)

  // Without this, the claim on the minutes that are freed needs a long search.
  prove @stops.sum(stop => stop.minutes())
    == (old @stops).sum(stop => stop.minutes())
      - (old @stops)[place].minutes()
      + @stops[place].minutes()
  if @stops[place].bookings.is_empty() { _ = @stops.remove(place) }
}
