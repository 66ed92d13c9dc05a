// Moving a visit to another time, with its households' agreement.
import calls { Seen }
import server/backend { Tx }
import ../share/money { Usd }
import ../share/terms { Terms }
import ./access
import ./availability
import ./fitting
import ./jobs
import ./news
import ./quotes
import ./state { State }
import ./updates
import ./visit { Visit, YesOrNo }
import ./visit_rules

// What a helper is shown before they move a visit. The lists are of households' ids, and `total` is
// what all the bills would then come to.
pub data Move {
  visit_id: Text,
  starts: Moment,
  coming: List<Text>,
  staying: List<Text>,
  total: Usd,
}

// Returns none until a household has said yes to an open proposal.
pub fn possible_move(visit_id: Str, visit: Visit, now: Moment) -> Move? {
  claim if result is some(shown) {
    moved = visit.moved_to(shown.starts)
    shown.total.units == visit.terms.fee.units + moved.stops.sum(stop => stop.cents_charged())
  }

  moved = visit.moved_to((try visit.proposal(now)).starts)
  if moved.stops.is_empty() { return none }
  Move {
    visit_id,
    starts: moved.terms.starts,
    coming: moved.stops.map(stop => stop.household_id),
    staying: visit.staying_behind().map(stop => stop.household_id),
    total: moved.stops.sum(stop => stop.price()) + moved.terms.fee,
  }
}

// This replaces any time that's already proposed.
export mutation propose(edit db: State, edit tx: Tx, visit_id: Text, starts: Moment) {
  // The proposal is then open, with no replies, and the visit is where it was.
  claim if succeeds {
    (old db).visits.row(visit_id) is some(was)
      and db.visits.row(visit_id) is some(saved)
      and saved.terms == was.terms
      and fitting.open_proposal(saved, tx.now) == starts
      and every stop in saved.stops { stop.reply is none }
  }

  // Households aren't asked about a time when the helper is, or may be, somewhere else.
  claim if succeeds and (old db).visits.row(visit_id) is some(was) {
    every id: Text {
      if id != visit_id
          and (old db).visits.row(id) is some(other)
          and other.helper_id == was.helper_id {
        not takes_up(other, tx.now, Terms { ..was.terms, starts })
      }
    }
  }

  visit = access.own_visit(db, tx.user_id, visit_id)
  if not visit.is_still_to_come(tx.now) {
    fail calls.invalid("A visit can't be moved once it has started, or is off.")
  }

  availability.check_in_coming_year(starts, tx.now, field: "starts")
  if starts == visit.terms.starts {
    fail calls.invalid("The visit is already at that time.", field: "starts")
  }

  terms = visit.terms.at(starts)
  availability.check_free(db, tx.now, visit.helper_id, terms, field: "starts", apart_from: visit_id)
  db.visits.put(visit_id, visit.with_proposed(starts))
  told = news.of_proposing(db, visit_id, visit)
  updates.deliver(edit db, edit tx, told)
}

export mutation withdraw(edit db: State, edit tx: Tx, visit_id: Text, starts: Moment) {
  visit = access.own_visit(db, tx.user_id, visit_id)
  check_proposed(visit, tx.now, starts)
  db.visits.put(visit_id, visit.with_proposed(none))
  told = news.of_withdrawing(db, visit_id, visit)
  updates.deliver(edit db, edit tx, told)
}

// Gives a household's reply. `seen` is the start that it was asked about.
export mutation answer(
  edit db: State,
  edit tx: Tx,
  visit_id: Text,
  seen: Seen<Moment>,
  reply: YesOrNo,
) {
  // The visit moves just when this is a yes, and every other household has said yes too. Nobody is
  // left behind by it.
  claim if succeeds {
    (old db).visits.row(visit_id) is some(was)
      and db.visits.row(visit_id) is some(saved)
      and fitting.open_proposal(was, tx.now) == seen.value
      and db.residents.row(tx.user_id) is some(home)
      and was.place_of(home) is some(ours)
      and saved.stops.size == was.stops.size
      and if reply is :yes
          and every place, stop in was.stops { place == ours or stop.reply == :yes } {
            saved.terms.starts == seen.value
          } else {
            saved.terms == was.terms and saved.stops[ours].reply == reply
          }
  }

  var visit = access.visible_visit(db, tx.user_id, visit_id)
  check_proposed(visit, tx.now, seen.value)
  place = access.own_place(db, tx.user_id, visit)
  visit.stops[place].reply = reply

  // The rule on bookings needs to know that a reply adds none, even if it moves the visit.
  prove (old db).visits.row(visit_id) is some(was)
    and every stop in visit.stops { visit_rules.is_all_on(was, stop) }
  told = news.of_reply(db, visit_id, visit, visit.stops[place].household_id, reply)
  updates.deliver(edit db, edit tx, told)
  if visit.stops.all(stop => stop.reply == :yes) {
    prove visit.stops[place].reply == :yes
    prove (old db).visits.row(visit_id) is some(was) and every other, stop in was.stops {
      other == place or (identical(stop, visit.stops[other]) and stop.reply == :yes)
    }

    carry_out(edit db, edit tx, visit_id, visit, seen.value)
    prove (old db).visits.row(visit_id) is some(was)
      and db.visits.row(visit_id) is some(saved)
      and every stop in saved.stops { visit_rules.is_all_on(was, stop) }
  } else {
    db.visits.put(visit_id, visit)
  }

  // Two other rules need to know that it takes no job off, and changes nobody's turn.
  prove (old db).visits.row(visit_id) is some(was)
    and db.visits.row(visit_id) is some(saved)
    and every stop in was.stops { visit_rules.is_all_on(saved, stop) }
  prove (old db).visits.row(visit_id) is some(was)
    and db.visits.row(visit_id) is some(saved)
    and every stop in saved.stops { visit_rules.has_turn(was, stop) }
}

export mutation move(edit db: State, edit tx: Tx, seen: Seen<Move>) {
  // It goes to the time that the helper was shown, with the households and the total that they were
  // shown. Those are just the ones that said yes, in the order that they joined.
  claim if succeeds {
    (old db).visits.row(seen.value.visit_id) is some(was)
      and db.visits.row(seen.value.visit_id) is some(saved)
      and saved.terms.starts == seen.value.starts
      and saved.stops.map(stop => stop.household_id) == seen.value.coming
      and was.stops.filter(stop => stop.reply == :yes).map(stop => stop.household_id)
        == seen.value.coming
      and was.stops.filter(stop => stop.reply != :yes).map(stop => stop.household_id)
        == seen.value.staying
      and seen.value.total.units
        == saved.terms.fee.units + saved.stops.sum(stop => stop.cents_charged())
  }

  (visit_id, starts) = (seen.value.visit_id, seen.value.starts)
  visit = access.own_visit(db, tx.user_id, visit_id)
  check_proposed(visit, tx.now, starts)
  current =
    possible_move(visit_id, visit, tx.now) else fail calls.invalid("No household has said yes.")
  seen.check_unchanged(current, "Who comes along, or your total, has changed. Have another look.")
  carry_out(edit db, edit tx, visit_id, visit, starts)

  // The rule on bookings needs to know that a move adds none.
  prove (old db).visits.row(visit_id) is some(was)
    and db.visits.row(visit_id) is some(saved)
    and every stop in saved.stops { visit_rules.is_all_on(was, stop) }
}

fn carry_out(edit db: State, edit tx: Tx, visit_id: Str, was: Visit, starts: Moment) {
  claim db.visits.differs_only_at((old db).visits, visit_id)
  claim if succeeds {
    db.visits.row(visit_id) is some(saved) and identical(saved, was.moved_to(starts))
  }

  claim if succeeds { starts != was.terms.starts }
  claim if visit_rules.has_no_clash(old db) { visit_rules.has_no_clash(db) }
  claim jobs.only_reopens_jobs(old db, db)
  claim quotes.only_ends_offers(old db, db, was.helper_id, was.terms)

  if starts == was.terms.starts { panic("a visit's own start is never proposed") }
  visit = was.moved_to(starts)

  // The time was held, unless the proposal ran out and the clock has since been put back.
  if db.is_busy(visit.helper_id, visit.terms, apart_from: visit_id) {
    fail calls.invalid("The helper now has another visit at that time.")
  }

  db.visits.put(visit_id, visit)
  jobs.reopen_all(edit db, was.staying_behind())
  quotes.stop_offering(edit db, was.helper_id, was.terms)
  told = news.of_moving(db, tx.now, visit_id, was, visit)
  updates.deliver(edit db, edit tx, told)
}

fn check_proposed(visit: Visit, now: Moment, starts: Moment) {
  if visit.proposal(now)?.starts != starts {
    fail calls.invalid("That time is no longer proposed.")
  }
}

// Whether the visit is at some of that time, or is proposed to be.
spec fn takes_up(visit: Visit, now: Moment, terms: Terms) -> Bool {
  (not visit.stops.is_empty() and visit.terms.overlaps(terms))
    or (fitting.open_proposal(visit, now) is some(starts)
      and Terms { ..visit.terms, starts }.overlaps(terms))
}
