// The rules for moving a visit to another time. `State.rules` names and applies them.
import server/saved_state { Tx }
import ./state { State }

pub fn proposals_are_the_helpers(before: State, after: State, tx: Tx) -> Bool {
  after.visits.all_changes(before.visits, (_, was, now) => {
    visit = now else return true
    visit.proposed == was?.proposed or tx.user_id == visit.helper_id
  })
}
