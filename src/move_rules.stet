// The rules for moving a visit to another time. `State.rules` names and applies them.
import server/saved_state { Tx }
import ./rules { lives_in }
import ./state { State }
import ./visit { Visit, YesOrNo }

// It's moved by its helper, or by a household on it.
pub fn moves_are_as_proposed(before: State, after: State, tx: Tx) -> Bool {
  after.visits.all_changes(before.visits, (_, old_row, new_row) => {
    (some(earlier), some(visit)) = (old_row, new_row) else return true
    if not has_moved(earlier, visit) { return true }
    earlier.proposed == visit.terms.starts
      and visit.proposed is none
      and tx.now < earlier.terms.starts
      and tx.now < visit.terms.starts
      and earlier.stops.all(
        stop => not stop.is_paid and stop.bookings.all(booking => booking.outcome is :planned)
      )
      and not visit.stops.is_empty()
      and (tx.user_id == visit.helper_id
        or earlier.stops.any(stop => lives_in(before, tx.user_id, stop.household_id)))
  })
}

// The last yes is never saved, since it moves the visit. `proposals.answer` claims that it's a yes.
pub fn moves_are_agreed(before: State, after: State, tx: Tx) -> Bool {
  after.visits.all_changes(before.visits, (_, old_row, new_row) => {
    (some(earlier), some(visit)) = (old_row, new_row) else return true
    not has_moved(earlier, visit) or visit.stops.all(stop => earlier.stops.any(agreed => {
      agreed.household_id == stop.household_id
        and agreed.bookings == stop.bookings
        and (agreed.reply == :yes or lives_in(before, tx.user_id, stop.household_id))
    }))
  })
}

pub fn has_moved(earlier: Visit, visit: Visit) -> Bool {
  visit.terms.starts != earlier.terms.starts
}

// A move ends the proposal too.
pub fn proposals_are_the_helpers(before: State, after: State, tx: Tx) -> Bool {
  after.visits.all_changes(before.visits, (_, old_row, new_row) => {
    visit = new_row else return true
    visit.proposed == old_row?.proposed
      or tx.user_id == visit.helper_id
      or (old_row is some(earlier) and has_moved(earlier, visit))
  })
}

// So a yes to one time is never taken for a yes to another.
pub fn replies_are_own(before: State, after: State, tx: Tx) -> Bool {
  after.visits.all_changes(before.visits, (_, old_row, new_row) => {
    visit = new_row else return true
    visit.stops.all(stop => {
      reply = stop.reply else return true
      old_row is some(earlier)
        and earlier.proposed == visit.proposed
        and (has_replied(earlier, stop.household_id, reply)
          or (lives_in(before, tx.user_id, stop.household_id)
            and earlier.proposal(tx.now) is not none))
    })
  })
}

pub fn has_replied(visit: Visit, household_id: Str, reply: YesOrNo) -> Bool {
  visit.stops.any(stop => stop.household_id == household_id and stop.reply == reply)
}
