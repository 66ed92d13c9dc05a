// Becoming a helper, and what residents are told about one.
import calls { Edit }
import server/backend { Tx, User }
import ./access
import ./state { Helper, State }

pub type Profile = state.Profile

export query my_profile(user: User, db: State) -> Profile? { db.helpers.get(user.id)?.profile }

// Anyone may become a helper, by saving a profile.
export mutation start(edit db: State, edit tx: Tx, profile: Profile) {
  if db.helpers.has(tx.user_id) { fail calls.invalid("You're already a helper.") }
  db.helpers.put(tx.user_id, Helper { profile, since: tx.now })
}

export mutation update(edit db: State, edit tx: Tx, change: Edit<Profile>) -> Profile {
  var helper = access.helper(db, tx.user_id)
  helper.profile = change.over(helper.profile)
  db.helpers.put(tx.user_id, helper)
  helper.profile
}
