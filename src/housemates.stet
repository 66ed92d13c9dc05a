// Several people in one household. They share its jobs, and pay one share of a fee between them.
import calls
import sha256
import client/new_token { NewToken }
import server/auth
import server/backend { After, ShownOnce, Tx, User }
import ./access { Home }
import ./account
import ./jobs
import ./quotes
import ./rules
import ./state { Invitation, State }

pub data Housemate { key id: Text, name: Text, is_me: Bool }

const code_lasts = 24h * 7

pub fn everyone_in(db: State, user: User, home: Home) -> List<Housemate> {
  db.residents_of(home.id)
    .map(id => Housemate { id, name: account.name_of(db, id), is_me: id == user.id })
}

// Returns a code that lets one person move in. It replaces the household's last one.
export mutation new_code(_user: User) -> After<NewCode, ShownOnce> {
  After(NewCode { code: auth.new_token() })
}

data NewCode { code: NewToken }

NewCode is backend.Change {
  fn save(self, _user: User, edit db: State, edit tx: Tx) -> ShownOnce {
    home = access.home(db, tx.user_id)
    db.invitations.put(home.id, Invitation { code_hash: @code.hash, expires: tx.now + code_lasts })
    backend.show_once(@code)
  }
}

export mutation move_in(edit db: State, edit tx: Tx, code: Text) {
  if db.residents.has(tx.user_id) { fail calls.invalid("You're already in a household.") }

  found = db.invitations.find(it => it.code_hash, sha256.sha256(code.trim()))
  if found is some((household_id, invitation)) and tx.now < invitation.expires {
    db.invitations.remove(household_id)
    db.residents.insert(tx.user_id, household_id)
    quotes.withdraw_for_home(edit db, tx.now, tx.user_id, household_id)
  } else {
    fail calls.invalid("That code is wrong, used or expired. Ask for a new one.", field: "code")
  }
}

// Anyone in a household can remove themselves or a housemate.
export mutation move_out(edit db: State, edit tx: Tx, id: Text) {
  home = access.home(db, tx.user_id)
  if not access.lives_in(db, id, home.id) { fail calls.not_found("They aren't in your household.") }
  if db.residents_of(home.id).size == 1 { close(edit db, home) }

  // Otherwise they could come back with a code that they had kept.
  db.invitations.remove(home.id)
  db.residents.remove(id)
  db.drop_unneeded_doorstep(home.id)
}

fn close(edit db: State, home: Home) {
  stops = access.street_visits(db, home)
    .flat_map(((_, visit)) => visit.stops)
    .filter(stop => stop.household_id == home.id)
  if not stops.all(stop => stop.is_final()) {
    fail calls.invalid("You still have a job booked. Take it off, or say whether it was done.")
  }

  spec start = db
  for (job_id, job) in access.jobs_of(db, home) {
    invariant rules.only_removes_quotes(start, db)
    invariant every key: (Text, Text) {
      db.quotes.row(key) == start.quotes.row(key) or start.jobs.row(key.0)?.household_id == home.id
    }

    invariant every id: Text {
      db.jobs.row(id) == start.jobs.row(id)
        or (db.jobs.row(id) is none
          and start.jobs.row(id) is some(was)
          and was.household_id == home.id
          and was.visit_id is none
          and db.quotes.count_in(:under(id)) == 0
          and db.withdrawn.count_in(:under(id)) == 0)
    }

    if job.visit_id is none { jobs.remove_with_quotes(edit db, job_id) }
  }
}
