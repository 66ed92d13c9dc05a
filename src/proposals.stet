// Moving a visit to another time, with its households' agreement.
import calls { Seen }
import server/backend { Tx }
import ../share/money { Usd }
import ./access
import ./canceling
import ./news
import ./quotes
import ./state { State }
import ./updates
import ./visit { Visit, YesOrNo }

// What a helper is shown before they move a visit. The lists are of households' ids, and `total` is
// what all the bills would then come to.
pub data Move {
  visit_id: Text,
  starts: Moment,
  coming: List<Text>,
  staying: List<Text>,
  total: Usd,
}

// Returns none until a household has said yes to an open proposal.
pub fn possible_move(visit_id: Str, visit: Visit, now: Moment) -> Move? {
  moved = visit.moved_to((try visit.proposal(now)).starts)
  if moved.stops.is_empty() { return none }
  Move {
    visit_id,
    starts: moved.terms.starts,
    coming: moved.stops.map(stop => stop.household_id),
    staying: visit.staying_behind().map(stop => stop.household_id),
    total: moved.stops.sum(stop => stop.price()) + moved.terms.fee,
  }
}

// This replaces any time that's already proposed.
export mutation propose(edit db: State, edit tx: Tx, visit_id: Text, starts: Moment) {
  visit = access.own_visit(db, tx.user_id, visit_id)
  if not visit.can_move(tx.now) {
    fail calls.invalid("A visit can't be moved once it has started, or is off.")
  }

  if not quotes.is_in_coming_year(starts, tx.now) {
    fail calls.invalid("Choose a time in the coming year.", field: "starts")
  }

  if starts == visit.terms.starts {
    fail calls.invalid("The visit is already at that time.", field: "starts")
  }

  terms = visit.terms.at(starts)
  if quotes.why_not_free(db, tx.now, visit.helper_id, terms, apart_from: visit_id) is some(reason) {
    fail calls.invalid(reason, field: "starts")
  }

  db.visits.put(visit_id, visit.with_proposed(starts))
  told = news.of_proposing(db, visit_id, visit)
  updates.deliver(edit db, edit tx, told)
}

export mutation withdraw(edit db: State, edit tx: Tx, visit_id: Text, starts: Moment) {
  visit = access.own_visit(db, tx.user_id, visit_id)
  check_proposed(visit, tx.now, starts)
  db.visits.put(visit_id, visit.with_proposed(none))
  told = news.of_withdrawing(db, visit_id, visit)
  updates.deliver(edit db, edit tx, told)
}

// `seen` is the start that the household was asked about.
export mutation answer(
  edit db: State,
  edit tx: Tx,
  visit_id: Text,
  seen: Seen<Moment>,
  reply: YesOrNo,
) {
  var visit = access.visible_visit(db, tx.user_id, visit_id)
  check_proposed(visit, tx.now, seen.value)
  place = access.own_place(db, tx.user_id, visit)
  visit.stops[place].reply = reply
  told = news.of_reply(db, visit_id, visit, visit.stops[place].household_id, reply)
  updates.deliver(edit db, edit tx, told)
  if visit.stops.all(stop => stop.reply == :yes) {
    carry_out(edit db, edit tx, visit_id, visit, seen.value)
  } else {
    db.visits.put(visit_id, visit)
  }
}

export mutation move(edit db: State, edit tx: Tx, seen: Seen<Move>) {
  (visit_id, starts) = (seen.value.visit_id, seen.value.starts)
  visit = access.own_visit(db, tx.user_id, visit_id)
  check_proposed(visit, tx.now, starts)
  current =
    possible_move(visit_id, visit, tx.now) else fail calls.invalid("No household has said yes.")
  seen.check_unchanged(current, "Who comes along, or your total, has changed. Have another look.")
  carry_out(edit db, edit tx, visit_id, visit, starts)
}

fn carry_out(edit db: State, edit tx: Tx, visit_id: Str, was: Visit, starts: Moment) {
  visit = was.moved_to(starts)

  // The time was held, unless the proposal ran out and the clock has since been put back.
  if db.is_busy(visit.helper_id, visit.terms, apart_from: visit_id) {
    fail calls.invalid("The helper now has another visit at that time.")
  }

  db.visits.put(visit_id, visit)
  canceling.reopen_jobs(edit db, was.staying_behind())
  canceling.stop_offering(edit db, was.helper_id, was.terms)
  told = news.of_moving(db, tx.now, visit_id, was, visit)
  updates.deliver(edit db, edit tx, told)
}

fn check_proposed(visit: Visit, now: Moment, starts: Moment) {
  if visit.proposal(now)?.starts != starts {
    fail calls.invalid("That time is no longer proposed.")
  }
}
