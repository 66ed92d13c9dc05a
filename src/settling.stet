// Recording which jobs were done, and who has paid. The money itself changes hands at the door.
import calls
import server/backend { Tx }
import ./access
import ./canceling
import ./news
import ./state { State }
import ./updates

// A job that wasn't done isn't charged for, and goes back on the board.
export mutation record(edit db: State, edit tx: Tx, visit_id: Text, job_id: Text, is_done: Bool) {
  // The rules can't see an outcome that went with its visit.
  claim if succeeds and is_done {
    db.visits.row(visit_id) is some(saved) and not saved.stops.is_empty()
  }

  var visit = access.visible_visit(db, tx.user_id, visit_id)
  (place, position) =
    visit.find_job(job_id) else fail calls.not_found("That job is no longer on this visit.")
  if access.why_not_record(db, tx.user_id, tx.now, visit, visit.stops[place]) is some(reason) {
    fail calls.forbidden(reason)
  }

  if visit.stops[place].bookings[position].outcome is not :planned {
    fail calls.invalid("Someone has already said whether that job was done.")
  }

  visit.stops[place].bookings[position].outcome = if is_done { :done } else { :not_done }
  visit.stops[place].bookings[position].is_marked_by_household = tx.user_id != visit.helper_id
  db.visits.put(visit_id, visit)
  if not is_done { db.reopen(job_id) }
  told = news.of_outcome(db, visit_id, visit, place, position)
  updates.deliver(edit db, edit tx, told)
  if visit.is_no_show() {
    canceling.call_off_no_show(edit db, edit tx, visit_id, visit)
  }
}

export mutation set_paid(
  edit db: State,
  edit tx: Tx,
  visit_id: Text,
  household_id: Text,
  is_paid: Bool,
) {
  var visit = access.own_visit(db, tx.user_id, visit_id)
  place = visit.place_of(household_id)
    else fail calls.not_found("That household is no longer on this visit.")
  if not visit.stops[place].is_final() {
    fail calls.invalid("First say which of their jobs were done.")
  }

  visit.stops[place].is_paid = is_paid
  db.visits.put(visit_id, visit)
  db.drop_unneeded_doorstep(household_id)
}
