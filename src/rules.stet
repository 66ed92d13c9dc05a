// The rules that every change to the saved data has to follow. `State.rules` names and applies
// them.
import server/saved_state { Tx }
import ./roles { Role }
import ./state { State }

pub fn names_are_own(before: State, after: State, tx: Tx) -> Bool {
  tx.role >= Role.staff.rank()
    or after.names.all_changes(before.names, (id, _, _) => id == tx.user_id)
}

pub fn profiles_are_own(before: State, after: State, tx: Tx) -> Bool {
  after.helpers.all_changes(before.helpers, (id, _, _) => id == tx.user_id)
}
