// The rules for moving a visit to another time. `State.rules` names and applies them.
import server/saved_state { Tx }
import ./rules { lives_in }
import ./state { State }
import ./visit { Visit, YesOrNo }

pub fn proposals_are_the_helpers(before: State, after: State, tx: Tx) -> Bool {
  after.visits.all_changes(before.visits, (_, was, now) => {
    visit = now else return true
    visit.proposed == was?.proposed or tx.user_id == visit.helper_id
  })
}

// So a yes to one time is never taken for a yes to another.
pub fn replies_are_own(before: State, after: State, tx: Tx) -> Bool {
  after.visits.all_changes(before.visits, (_, was, now) => {
    visit = now else return true
    visit.stops.all(stop => {
      reply = stop.reply else return true
      was is some(earlier)
        and earlier.proposed == visit.proposed
        and (has_replied(earlier, stop.household_id, reply)
          or (lives_in(before, tx.user_id, stop.household_id)
            and earlier.proposal(tx.now) is not none))
    })
  })
}

pub fn has_replied(visit: Visit, household_id: Str, reply: YesOrNo) -> Bool {
  visit.stops.any(stop => stop.household_id == household_id and stop.reply == reply)
}
