// Who may see and do what. Queries and mutations get their rows from these functions, and don't
// test the user themselves.
import calls
import ./state { Helper, State }

pub fn helper(db: State, user_id: Str) -> Helper {
  db.helpers.get(user_id) else fail calls.forbidden("Set up your helper profile first.")
}
