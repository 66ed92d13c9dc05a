// These tests break each rule in `State.rules` on purpose. The mutations never do, so nothing else
// would notice if a rule were weakened or removed.

import server/private_rows { Private }
import ./quotes
import ./state { Doorstep, Helper, Household, Invitation, Job, Profile }
import ./testing/samples { booked_sample, broken_rule, job_for, new_account, sample }

fn is_allowed(user_id: Str, role: Int = 0, make_edit: fn(edit State)) -> Bool {
  broken_rule(sample(), saved_state.fake_tx(user_id, Moment.epoch(), role), make_edit) is none
}

test "only staff can set someone else's name" {
  expect is_allowed("ann", db => db.names.put("ann", "Ann"))
  expect not is_allowed("bo", db => db.names.put("ann", "Ann"))
  expect is_allowed("bo", Role.staff.rank(), db => db.names.put("ann", "Ann"))
}

test "only a helper can change their profile" {
  helper = Helper { profile: Profile { about: "", phone: "" }, since: Moment.epoch() }
  expect is_allowed("sam", db => db.helpers.put("sam", helper))
  expect not is_allowed("bo", db => db.helpers.put("sam", helper))
}

test "only its residents can change a household" {
  renamed = Household { name: "The Parkers", street_id: "elm" }
  doorstep = Private("ann-home", Doorstep { number: "1", phone: "", directions: "" })
  user = each("ann", "bo")
  expect is_allowed(user, db => db.households.put("ann-home", renamed)) == (user == "ann")
  expect is_allowed(user, db => db.doorsteps.put("ann-home", doorstep)) == (user == "ann")

  var before = sample()
  before.doorsteps.put("ann-home", doorstep)
  tx = saved_state.fake_tx(user, Moment.epoch())
  expect (broken_rule(before, tx, db => db.doorsteps.remove("ann-home")) is none) == (user == "ann")
}

test "a household stays on its street" {
  moved = Household { name: "A home", street_id: "oak" }
  expect not is_allowed("ann", db => db.households.put("ann-home", moved))
  expect not is_allowed("ann", db => db.households.remove("ann-home"))
  expect not is_allowed("ann", db => db.streets.remove("elm"))
}

test "only its household can post, edit or remove a job" {
  user = each("ann", "bo")
  edited = job_for("ann", "elm", title: "Fence")
  expect is_allowed(user, db => db.jobs.put(each("new", "ann-job"), edited)) == (user == "ann")
  expect is_allowed(user, db => db.jobs.remove("ann-job")) == (user == "ann")
  expect not is_allowed(user, db => db.jobs.put("ann-job", job_for("bo", "elm")))
  expect not is_allowed(user, db => db.jobs.put("new", job_for("ann", "oak")))
}

test "staff remove a job only if its household is disabled, and never edit one" {
  var before = sample(), tx = saved_state.fake_tx("clerk", Moment.epoch(), Role.staff.rank())
  (is_off, removes) = (each(false, true), each(false, true))
  before.residents.remove("ann")
  before.residents.put(new_account(edit tx, "ann", is_off), "ann-home")
  objection = broken_rule(before, tx, db => {
    if removes {
      db.jobs.remove("ann-job")
    } else {
      db.jobs.put("ann-job", job_for("ann", "elm", "Fence"))
    }
  })

  expect (objection is none) == (is_off and removes)
}

test "only a helper can set their quotes" {
  quote = Quote { price: 1.00, minutes: 5, offer: none }
  expect is_allowed("sam", db => db.quotes.put(("ann-job", "sam"), quote))
  expect not is_allowed("ann", db => db.quotes.put(("ann-job", each("sam", "ann")), quote))
}

fn is_allowed_once_quoted(user_id: Str, role: Int = 0, make_edit: fn(edit State)) -> Bool {
  var db = sample()
  add_quote(edit db)
  broken_rule(db, saved_state.fake_tx(user_id, Moment.epoch(), role), make_edit) is none
}

fn add_quote(edit db: State) {
  db.quotes.put(("ann-job", "sam"), Quote { price: 1.00, minutes: 5, offer: none })
}

fn remove_quote(edit db: State) { db.quotes.remove(("ann-job", "sam")) }

test "a quote is removed only by its helper, its job's household or staff" {
  expect is_allowed_once_quoted(each("sam", "ann"), remove_quote)
  expect is_allowed_once_quoted("bo", Role.staff.rank(), remove_quote)
  expect not is_allowed_once_quoted("bo", remove_quote)
}

test "a job changes only while it's open, and loses its quotes" {
  edited = job_for("ann", "elm", title: "Fence")
  expect is_allowed_once_quoted("ann", db => {
    db.jobs.put("ann-job", edited)
    remove_quote(edit db)
  })

  expect not is_allowed_once_quoted("ann", db => db.jobs.put("ann-job", edited))
  expect not is_allowed_once_quoted("ann", db => db.jobs.remove("ann-job"))

  expect not is_allowed_once_quoted("ann", db => {
    db.jobs.put("ann-job", edited)
    quotes.take_back(edit db, Moment.epoch(), ("ann-job", "sam"))
  })

  once_booked = broken_rule(booked_sample(), saved_state.fake_tx("ann", Moment.epoch()), db => {
    db.jobs.put("ann-job", Job { ..edited, visit_id: "first" })
    remove_quote(edit db)
  })

  expect once_booked == "a job changes only while it's open, and loses its quotes"
}

test "only a household decides who is in it" {
  invitation = Invitation { code_hash: [0; 32], expires: Moment.epoch() }
  user = each("ann", "bo")
  expect is_allowed(user, db => db.invitations.put("ann-home", invitation)) == (user == "ann")
  expect is_allowed(user, db => db.residents.remove("ann")) == (user == "ann")
  expect not is_allowed(each("sam", "ann"), db => db.residents.put("sam", "ann-home"))
}

test "a household's code ends when someone leaves it" {
  var inviting = sample()
  inviting.invitations.put("ann-home", Invitation { code_hash: [0; 32], expires: Moment.epoch() })
  tx = saved_state.fake_tx("ann", Moment.epoch())
  expect broken_rule(inviting, tx, db => db.residents.remove("ann"))
    == "a household's code ends when someone leaves it"
}

test "an address is kept only while someone lives there or a helper is owed" {
  owes = each(false, true)
  var before = if owes { booked_sample(:done) } else { sample() }
  before.doorsteps.put("ann-home", Private("ann-home", Doorstep {
    number: "1",
    phone: "",
    directions: "",
  }))

  tx = saved_state.fake_tx("ann", Moment.epoch())
  expect (broken_rule(before, tx, db => db.residents.remove("ann")) is none) == owes
}

test "no helper has a quote for their own household" {
  var before = sample()
  before.invitations.put("ann-home", Invitation { code_hash: [0; 32], expires: Moment.epoch() })
  if each(false, true) { move_sam_in(edit before) } else { add_quote(edit before) }
  objection = broken_rule(before, saved_state.fake_tx("sam", Moment.epoch()), db => {
    if db.residents.has("sam") { add_quote(edit db) } else { move_sam_in(edit db) }
  })

  expect objection == "no helper has a quote for their own household"
}

fn move_sam_in(edit db: State) { db.residents.put("sam", "ann-home") }

test "a household has only so many jobs to be done" {
  more = each(99, 100)
  expect (more == 99) == is_allowed("ann", db => {
    for n in 0..more { db.jobs.put("{n}", job_for("ann", "elm")) }
  })
}
